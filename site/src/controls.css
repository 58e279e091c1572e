.tools { display: flex; flex-wrap: wrap; gap: .5rem }
.tools button { flex: 1 0 auto; min-height: 2.75rem }

.stepper { display: grid; grid-template-columns: 4rem minmax(0, 1fr) 4rem; gap: .5rem }
.stepper button, .stepper input { width: 100%; height: 4rem }
.stepper input { font-size: 2.25rem; font-weight: 700; text-align: center }
output { display: block; min-height: 2lh; font-weight: 600 }

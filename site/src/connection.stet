// What the page itself notices of a bad connection, and says about it.
import calls
import notices
import notices { Notice }
import page

// Whether the page has found that its queries get no answer.
pub live is_cut_off = notices.all.any(means_cut_off)

// A page that has to be reloaded is out of date for another reason.
pub fn means_cut_off(notice: Notice) -> Bool {
  notice.kind is :out_of_date | :saved_but_out_of_date
    and not notice.choices.any(it => it.choice is :reload)
}

const prefix = "calling/"

// Makes one of the outbox's calls. It leaves a mark in storage if the page is closed meanwhile.
pub fn call_within<T, E>(limit: Duration, work: fn() -> T fails E) -> T fails E {
  mark: Text = "{prefix}{page.uuid()}"
  _ = Storage.set(:local, mark, "")
  on_exit(() => { _ = Storage.set(:local, mark, none) })
  await calls.with_timeout(limit, work)
}

live doubt = notices.all.first_where(it => it.kind is :unsaved_work and it.quote.is_empty())

// The next page then opens by saying that a change may have been lost. A press hasn't been, and
// whoever tapped again would log its photo twice.
task drop_doubt {
  marks = Storage.keys(:local).filter(key => key.starts_with(prefix))
  if marks.is_empty() { return }
  for mark in marks { _ = Storage.set(:local, mark, none) }
  _ = await race(() => { await until @doubt is not none }, () => await sleep(1s))
  if @doubt is some(notice) { notice.choose(:dismiss) }
}

// Marks for presses. share/press.stet says what they're for.
import calls { CallError }
import ../../share/press { Press }

// For a change that may have been undone since the last press, which no screen can be sure of.
pub fn new_press() -> Press { "{Random.below(1 << 50)}" }

// For an act, which can only be a repeat within the pet's hour that ends at `until`. The device's
// clock counts too, since the screen may not have heard that the hour is over.
pub fn press_in_hour(until: Moment) -> Press { "{until} {Clock.now().ms() / 1h.ms()}" }

// For a form that would add a second row if a repeat had a new mark. After a failure it keeps the
// mark, for as long as there's a row that the failed try may have added.
pub helper row_adder() {
  var unfinished: Press? = none
  var earlier_ids: List<Text> = []

  // Calls `save` with the mark for this press. `shown` has the screen's rows, and `fetch` asks the
  // server for them. `id_if_alike` gives the id of a row that's just like the one to add.
  pub fn add<Row: Copy + Owned, Saved: Owned>(
    shown: List<Row>,
    fetch: fn() -> List<Row> fails CallError,
    id_if_alike: fn(Row) -> Text?,
    save: fn(Press) -> Saved fails CallError,
  ) -> Saved {
    // After a failure, the screen may be out of date too.
    rows = if @unfinished is none { shown } else { await fetch() }
    saved = await save(mark_for(rows.filter_map(id_if_alike)))
    @unfinished = none
    saved
  }

  fn mark_for(ids: List<Text>) -> Press {
    if @unfinished is some(mark) and ids.any(id => not @earlier_ids.has(id)) { return mark }
    mark = new_press()
    @unfinished = mark
    @earlier_ids = ids
    mark
  }
}

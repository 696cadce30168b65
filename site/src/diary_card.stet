// One day of the diary, with the controls for turning its pages.
import icons { Icon }
import locale
import time
import ../../share/act { Act }
import ../../share/hunger { appetite }
import ../../share/isolation { isolated }
import ../../src/diary { DiaryPage, Line }
import ./acts { ActIcon }
import ./kinds { KindIcon }

pub view DiaryCard(page: DiaryPage, zone: Str, on.turn: time.Date?) {
  var only_mischief = false
  live mischief = page.lines.filter(line => line.activity.kind is :mischief)
  live shown = if @only_mischief { @mischief } else { page.lines }

  <div class="card stack diary">
    <div class="row apart">
      <h2 id="diary-heading" tabindex="-1">"Diary for {locale.date(page.day, :weekday)}"</h2>
      <div class="row pager">
        <button
          class="ghost icon"
          aria-label="Previous day"
          disabled={page.day == page.first_day}
          on.click={on.turn(page.day.plus_days(-1))}
        >
          <Icon name={icons.chevron_left}/>
        </button>
        <DayField page={page} on.pick={on.turn(value)}/>
        <button
          class="ghost icon"
          aria-label="Next day"
          disabled={page.day == page.last_day}
          on.click={on.turn(page.day.plus_days(1))}
        >
          <Icon name={icons.chevron_right}/>
        </button>
      </div>
    </div>
    <div class="row apart">
      <p class="muted summary">
        "{page.lines.size.with_noun("hour", "hours")}, {@mischief.size} of mischief · {place(zone)} time"
      </p>
      <label>
        <input type="checkbox" role="switch" checked={edit @only_mischief}/>"Only mischief"
      </label>
    </div>
    if @shown.is_empty() { <p class="empty">"Not one bit of mischief. Suspicious."</p> }
    <ol>
      for line in @shown {
        <DiaryLine line={line} is_now={page.day == page.last_day and line == page.lines.first()}/>
      }
    </ol>
  </div>
}

// A date that's half typed may be far outside the diary, and is left alone until it's finished.
view DayField(page: DiaryPage, on.pick: time.Date) {
  var typed: time.Date? = page.day

  task follow_page {
    restart on page.day

    @typed = page.day
  }

  <input
    type="date"
    aria-label="Day"
    min="{page.first_day}"
    max="{page.last_day}"
    data-never-store=""
    value={edit @typed}
    on.change={if @typed is some(day) and page.first_day <= day <= page.last_day { on.pick(day) }}
  />
}

// Gives "New York" for America/New_York.
fn place(zone: Str) -> Text { (zone.cut_last('/').1 else zone).replace("_", " ") }

view DiaryLine(line: Line, is_now: Bool) {
  live home_time = locale.time(line.clock)
  live own_time = locale.moment_time(line.starts)

  <li class="kind-{line.activity.kind.name}">
    <div class="when">
      <time>{@home_time}</time>
      if @own_time != @home_time { <small class="muted">"{@own_time} for you"</small> }
    </div>
    <span class="marker tinted" role="img" aria-label={line.activity.kind.label}>
      <KindIcon kind={line.activity.kind}/>
    </span>
    <div class="what">
      <p class="row">
        <strong>{isolated(line.activity.title())}</strong>
        if is_now { <span class="badge primary">"Now"</span> }
        <small class="muted end">{appetite(line.hunger).label}</small>
      </p>
      <p class="cause" class.muted={line.encouraged_by.is_empty()}>
        if line.encouraged_by.is_empty() {
          "All its own idea"
        } else {
          "Encouraged by "
          <People names={line.encouraged_by}/>
        }
      </p>
      if line.treat_from is some(giver) {
        <p class="remark">
          <ActIcon act={:treat}/><span>"Ate a treat from " <Person name={giver}/></span>
        </p>
      }
      for i, remark in line.remarks key i {
        <p class="remark">
          <ActIcon act={remark.act}/>
          <span>
            <Person name={remark.name}/>
            " {past_tense(remark.act)}"
            if not remark.note.is_blank() { ": " <em>"“{isolated(remark.note.trim())}”"</em> }
          </span>
        </p>
      }
    </div>
  </li>
}

// A name has a look that nothing typed can imitate, so it can't pass for the words around it.
view Person(name: Str) { <b class="person">{isolated(name)}</b> }

// As in "bo, lena, and ann".
view People(names: List<Text>) {
  // A list of placeholders gives the words that go before, between and after the names.
  live joins = locale.list(names.map(_ => Text("#"))).split('#').map(words => Text(words))

  for i, words in @joins key i {
    {words}
    if names.get(i) is some(name) { <Person name={name}/> }
  }
}

table past_tense(act: Act) -> Str {
  :praise   => "praised this"
  :scolding => "scolded this"
  :meal     => "served a meal"
  :treat    => "left a treat"
}

// Prints the approved letters, one to a page.
import browser
import icons { Icon }
import json { Json }
import storage
import ../attention
import ../desk
import ../rules/directions
import ../rules/letters { Letter }
import ../rules/members { name_columns, name_of }
import ../rules/pile { letters_to_print, letters_to_send, members_on_pile }
import ../rules/recipients { Recipient }
import ./words { Words }

const max_named = 10

// The heights are rounded up a little, as a browser may measure them.
pub table Paper | label: Str  | height_px: F64 {
  a4            | "A4"        | 1122.6
  us_letter     | "US Letter" | 1056.1
}

pub type Points = Int where 8 <= it <= 14
pub data Layout { paper: Paper = :a4, points: Points = 12 }
pub Layout is Json

live layout = storage.slot("layout", Layout {})
live to_print = letters_to_print(desk.mailing)

// The letters that were last sent to the printer, until they're marked.
var sent = Map<Recipient, Letter>()

// The places in the pile of the letters that don't fit their page.
var overlong: List<Int> = []

pub view PrintStep() {
  var leaf = 0

  fn turn_to(place: Int) {
    @leaf = place
    Window.scroll_into_view("pile")
  }

  <div class="printing">
    <section class="step">
      <h2>"Print"</h2>
      <Settings/>
      if not @overlong.is_empty() { <Overlong on.choose={turn_to(value)}/> }
      <button class="primary" disabled={@to_print.is_empty()} on.click={print()}>
        <Icon name={icons.printer}/>"Print {@to_print.size.with_noun("letter", "letters")}"
      </button>
      <Offer/>
      <AlreadyPrinted/>
      <StayingBehind/>
    </section>
    <Pile leaf={edit @leaf}/>
  </div>
}

view Overlong(on.choose: Int) {
  live naming = name_columns(desk.mailing.columns)
  live names = members_on_pile(desk.mailing).map(member => name_of(member, @naming))

  <div class="alert warning overlong" role="alert">
    <div>
      <p>
        "{@overlong.size.with_noun("letter runs", "letters run")} past one page. Try smaller type, or fewer words."
      </p>
      <ul>
        for place in @overlong[..min(@overlong.size, max_named)] {
          // The pile is measured just after it changes, so for a moment a place may be past its
          // end.
          name = @names.get(place) else continue
          <li><button class="link" on.click={on.choose(place)}>{name}</button></li>
        }
        if @overlong.size > max_named {
          <li>"and {(@overlong.size - max_named).with_commas()} more"</li>
        }
      </ul>
    </div>
  </div>
}

fn note_what_is_sent() {
  if not @to_print.is_empty() { @sent = letters_to_send(desk.mailing) }
}

fn print() {
  if not desk.confirm_up_to_date() { return }
  note_what_is_sent()
  Window.print()
}

// A page can't tell whether printing was canceled, or the paper jammed, so it asks.
view Offer() {
  live count = desk.mailing.members.count(member => @sent.has(desk.mailing.recipient(member)))

  fn mark() {
    letters = copy @sent
    if desk.change(it => it.mark_printed(letters)) { @sent.clear() }
  }

  if @count > 0 {
    <div class="card stack">
      <p>
        "You sent {@count.with_noun("letter", "letters")} to print. "
        if @count == 1 {
          "Did it come out? Mark it, and it’ll be left out next time."
        } else {
          "Did they all come out? Mark them, and they’ll be left out next time."
        }
      </p>
      <button on.click={mark()}>"Mark as printed"</button>
    </div>
  }
}

view AlreadyPrinted() {
  live count = desk.mailing.members.count(member => member.is_printed())

  if @count > 0 {
    <div class="aside">
      <p class="muted">"{@count.with_noun("letter is", "letters are")} already printed."</p>
      <button class="link" on.click={_ = desk.change(it => it.put_back())}>
        "Put them back on the pile"
      </button>
    </div>
  }
}

view Settings() {
  <label>
    "Paper"
    <select value={@layout.value.paper} on.change={@layout.change(it => it.paper = value)}>
      for paper in Paper.all { <option value={paper.name}>{paper.label}</option> }
    </select>
  </label>
  <label>
    "Type size"
    <select value={@layout.value.points} on.change={@layout.change(it => it.points = value)}>
      for points in 8..=14 { <option value="{points}">"{points} point"</option> }
    </select>
  </label>
}

view StayingBehind() {
  live waiting = desk.review.count(:waiting)
  live held = desk.review.count(:held)

  if @waiting + @held > 0 {
    <div class="aside behind">
      <p class="muted">"These stay behind:"</p>
      if @waiting > 0 {
        <button class="link" on.click={attention.go_to(:proofread)}>
          "{@waiting.with_noun("letter", "letters")} to approve"
        </button>
      }
      if @held > 0 {
        <button class="link" on.click={attention.go_to(:repair)}>
          "{@held.with_noun("letter", "letters")} to repair"
        </button>
      }
    </div>
  }
}

view Pile(edit leaf: Int) {
  if @to_print.is_empty() {
    <p class="empty">"Letters pile up here as they’re approved."</p>
  } else {
    place = @leaf.floor_mod(@to_print.size)
    <div class="pile" id="pile">
      <div class="row">
        <button class="ghost icon" aria-label="Previous letter" on.click={@leaf -= 1}>
          <Icon name={icons.chevron_left}/>
        </button>
        <span>"{place + 1} of {@to_print.size.with_commas()}"</span>
        <button class="ghost icon" aria-label="Next letter" on.click={@leaf += 1}>
          <Icon name={icons.chevron_right}/>
        </button>
      </div>
      <Leaf letter={@to_print[place]}/>
    </div>
  }
}

// This is all that reaches the printer. On screen it's laid out unseen, so that it can be measured.
pub view PrintRun() {
  // The browser's own Print command can't be refused, so the run is brought up to date for it.
  task catch_up_to_print {
    window.on_beforeprint(_ => {
      _ = desk.confirm_up_to_date()
      note_what_is_sent()
    })

    await until false
  }

  // A long letter can change places with a short one, and leave the run as tall as it was.
  task measure_new_letters {
    restart on @to_print

    await next_draw()
    find_overlong()
  }

  <div class="print-run" on.mount={watch_heights(element)}>
    for at, letter in @to_print key at { <Leaf letter={letter}/> }
  </div>
}

fn watch_heights(run: HTMLElement) { ResizeObserver(_ => find_overlong()).observe(run) }

fn find_overlong() {
  var places = List<Int>()
  for place, leaf in document.query_selector_all(".print-run .leaf") {
    if leaf.get_bounding_client_rect().height > @layout.value.paper.height_px { places.push(place) }
  }

  @overlong = places
}

view Leaf(letter: Letter) {
  <article class="leaf on-{@layout.value.paper.name}" style.font-size="{@layout.value.points}pt">
    ways = directions.of_paragraphs(letter)
    for place, paragraph in letter.paragraphs key place {
      text = paragraph.finished_text() else panic("an approved letter has no gaps")
      <p dir={ways[place].name}>
        // Where nothing could be reordered, one piece of text stands just as `Words` would put it.
        // For thousands of letters it's much quicker to lay out, and saves a view for each
        // paragraph.
        if not directions.may_reorder(paragraph, ways[place]) {
          "{text}"
        } else {
          <Words paragraph={paragraph} direction={ways[place]} is_marked={false}/>
        }
      </p>
    }
  </article>
}

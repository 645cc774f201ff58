// The strip of whole numbers, and the key to its colors.
import icons { Icon }
import ../rules/choosing { Key }
import ../rules/message { Message }
import ../rules/outline { standing_of }
import ../rules/plurals { Category }
import ../rules/strip { Cell }
import ../session
import ./trying { max_count }
import ./wording { Chip, tone_of }

// This matches numbers.css, where the strip goes from 20 columns to 10.
const narrow_screen = "(width < 44rem)"

pub view NumberStrip(message: Message, variable: Str, count: Int) {
  var wished_start = 0

  live start = strip.start_for(count, @wished_start)
  live cells = strip.cells(message, session.values, variable, @start)

  fn go_to(number: Int) {
    if not (0 <= number <= max_count) { return }
    @wished_start = strip.start_for(number, @start)
    session.pick(variable, :number(number))
  }

  // The number moves with the strip, which shows that the same ending goes the same way.
  fn turn_page(distance: Int) {
    @wished_start = @start + distance
    session.pick(variable, :number(min(count + distance, max_count)))
  }

  fn press(event: KeyEvent) {
    columns = if Window.matches_media(narrow_screen) { 10 } else { 20 }
    distance = match event.key {
      "ArrowLeft" => -1
      "ArrowRight" => 1
      "ArrowUp" => -columns
      "ArrowDown" => columns
      else => return
    }

    event.prevent_default()
    go_to(count + distance)
    Window.focus("chosen-number")
  }

  <div class="strip" role="radiogroup" aria-label="Values of {variable}" on.keydown={press(event)}>
    for i, cell in @cells key i {
      <NumberCell
        cell={cell}
        is_chosen={cell.number == count}
        starts_run={i == 0 or @cells[i - 1].caption() != cell.caption()}
        on.pick={go_to(cell.number)}
      />
    }
  </div>
  <div class="strip-foot">
    <Legend/>
    <div class="pager">
      <button
        class="ghost icon small"
        aria-label="Previous hundred"
        disabled={@start == 0}
        on.click={turn_page(-100)}
      >
        <Icon name={icons.chevron_left}/>
      </button>
      <span class="range">
        <bdi>{variable}</bdi>
        " {@start.with_commas()}–{(@start + strip.length - 1).with_commas()}"
      </span>
      <button
        class="ghost icon small"
        aria-label="Next hundred"
        disabled={@start + 100 > max_count}
        on.click={turn_page(100)}
      >
        <Icon name={icons.chevron_right}/>
      </button>
    </div>
  </div>
}

view NumberCell(cell: Cell, is_chosen: Bool, starts_run: Bool, on.pick) {
  route = cell.main_route()

  <button
    class="plain cell"
    role="radio"
    id={if is_chosen { "chosen-number" } else { none }}
    tabindex={if is_chosen { 0 } else { -1 }}
    aria-checked={is_chosen}
    aria-label="{cell.number}: {cell.caption()}"
    data-tip="{cell.number.with_commas()}: {cell.caption()}"
    data-tone={route.map(it => tone_of(it.wanted))}
    data-standing={route.map(it => standing_of(it).name)}
    disabled={cell.number > max_count}
    on.click={on.pick()}
  >
    <span>
      if cell.number < 10_000 { "{cell.number}" } else { "…{(cell.number % 1000).zero_pad(3)}" }
    </span>
    if starts_run and route is some(it) { <small>{it.wanted.label()}</small> }
  </button>
}

table numbers_of(category: Category) -> Str {
  :zero  => "0"
  :one   => "1"
  :two   => "2"
  :few   => "…03–10"
  :many  => "…11–99"
  :other => "the rest"
}

view Legend() {
  <ul class="legend" aria-label="Arabic's categories">
    for category in Category.all {
      <li><Chip branch_key={Key.category(category)}/>{numbers_of(category)}</li>
    }
    <li><span class="swatch" data-tone="other"></span>"falls back to other"</li>
  </ul>
}

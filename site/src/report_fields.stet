// The fields of a report, for making one and for correcting it.
import editing { Draft }
import ../../share/numbering { Numbering }
import ../../share/report { Binding, Mark, PageCount, Position, Report }
import ./drawings { CoverDrawing, PageDrawing }
import ./layout { Field }
import ./questions
import ./wording

pub view ReportFields(edit report: Draft<Report>) {
  <section class="card stack">
    <h2><span class="step">"1"</span> "The booklet you wanted"</h2>
    <div class="pair">
      <Field
        label="Printer model"
        value={edit @report.printer}
        required
        placeholder="As on the front panel"
      />
      <Field
        label="Pages in the document"
        value={edit @report.page_count}
        inputmode="numeric"
        required
        placeholder="Counting the covers"
      />
    </div>
    <NumberingFields page_count={@report.page_count.value()} numbering={edit @report.numbering}/>
    <fieldset class="pair">
      <legend>"Where should the spine be?"</legend>
      for binding in Binding.all key binding {
        <label class="choice">
          <input
            type="radio"
            name="binding"
            aria-label="On the {binding.name}"
            value={binding}
            checked={edit @report.binding}
            required
          />
          <CoverDrawing binding={binding}/>
          <span><b>"On the {binding.name}"</b> <small>{usual_for(binding)}</small></span>
        </label>
      }
    </fieldset>
  </section>

  <section class="card stack">
    <h2><span class="step">"2"</span> "The top sheet of the pile"</h2>
    <div class="pair">
      <fieldset>
        <legend>"Front"</legend>
        <p class="muted">
          "Take the top sheet, unfolded, and hold it wide. Turn it until the side that was facing up reads upright."
        </p>
        <div class="side">
          <MarkFields position={:front_left} mark={edit @report.sheet.front_left}/>
          <MarkFields position={:front_right} mark={edit @report.sheet.front_right}/>
        </div>
      </fieldset>
      <fieldset>
        <legend>"Back"</legend>
        <p class="muted">
          "Turn it over from side to side, like the page of a book. If it's upside down now, leave it that way."
        </p>
        <div class="side">
          <MarkFields position={:back_left} mark={edit @report.sheet.back_left}/>
          <MarkFields position={:back_right} mark={edit @report.sheet.back_right}/>
        </div>
      </fieldset>
    </div>
    <p class="muted about-numbers">
      "Enter each number as it's printed. “No number” is for the unnumbered pages at the start or the end. For a numbered page whose number isn't shown, choose “Can't tell”."
    </p>
    <p class="muted about-blanks">
      "“Blank” is only for the blank pages that the printer adds at the end, to make a multiple of four. If your document has empty pages of its own, such as the inside of a cover, choose “Can't tell” for every empty position."
    </p>
    if @report.value() is some(whole) {
      for i, question in questions.for_form(whole) key i {
        <p class="alert warning" role="status">{question}</p>
      }
    }
  </section>
}

view NumberingFields(page_count: PageCount?, edit numbering: Draft<Numbering>) {
  <fieldset class="stack">
    <legend>"How are the pages numbered?"</legend>
    <p class="muted about-count">
      "The page count includes every unnumbered page, such as the covers. The pages between the unnumbered ones count up by one."
    </p>
    <div class="numbering">
      <Field
        label="Unnumbered at the start"
        value={edit @numbering.unnumbered_at_start}
        inputmode="numeric"
        required
      />
      <Field
        label="Unnumbered at the end"
        value={edit @numbering.unnumbered_at_end}
        inputmode="numeric"
        required
      />
      <Field
        label="First number printed"
        value={edit @numbering.first_number}
        inputmode="numeric"
        required
      />
    </div>
    if page_count is some(count) and @numbering.value() is some(entered) {
      problem = entered.problem(count)
      <p class="numbers" class.danger={problem is not none} role="status">
        {problem else wording.describe_numbering(count, entered)}
      </p>
    }
  </fieldset>
}

view MarkFields(position: Position, edit mark: Draft<Mark>) {
  // Each choice has its own way up in the draft, so a new choice is given the one that was shown.
  fn turn(is_upside_down: Bool) {
    @mark.page.is_upside_down.set(is_upside_down)
    @mark.front_cover.is_upside_down.set(is_upside_down)
    @mark.back_cover.is_upside_down.set(is_upside_down)
    @mark.no_number.is_upside_down.set(is_upside_down)
  }

  was_upside_down = is_ticked(@mark)

  <div class="mark">
    <div class="preview" aria-hidden="true"><PageDrawing mark={@mark.value() else :unknown}/></div>
    <select
      aria-label={position.label}
      value={edit @mark}
      on.change={if was_upside_down is some(is_upside_down) { turn(is_upside_down) }}
    >
      <option value="page">"Page number"</option>
      <option value="front_cover">"Front cover"</option>
      <option value="back_cover">"Back cover"</option>
      <option value="no_number">"No number"</option>
      <option value="blank">"Blank"</option>
      <option value="unknown">"Can't tell"</option>
    </select>
    if @mark.page.is_on() {
      <div>
        <input
          aria-label="{position.label} page"
          value={edit @mark.page.number}
          inputmode="numeric"
          placeholder="Number"
          required
        />
      </div>
      <UpsideDownBox position={position} is_checked={edit @mark.page.is_upside_down}/>
    } else if @mark.front_cover.is_on() {
      <UpsideDownBox position={position} is_checked={edit @mark.front_cover.is_upside_down}/>
    } else if @mark.back_cover.is_on() {
      <UpsideDownBox position={position} is_checked={edit @mark.back_cover.is_upside_down}/>
    } else if @mark.no_number.is_on() {
      <UpsideDownBox position={position} is_checked={edit @mark.no_number.is_upside_down}/>
    }
  </div>
}

// Whether the chosen case is upside down, even if its number hasn't been typed. It's none if that
// case has no way up.
fn is_ticked(mark: Draft<Mark>) -> Bool? {
  if mark.page.is_on() { return mark.page.is_upside_down.value() }
  chosen = try mark.value()
  if chosen is :blank | :unknown { none } else { chosen.is_upside_down() }
}

view UpsideDownBox(position: Position, edit is_checked: Draft<Bool>) {
  <label>
    <input type="checkbox" aria-label="{position.label} is upside down" checked={edit @is_checked}/>
    "Upside down"
  </label>
}

table usual_for(binding: Binding) -> Str {
  :left  => "English, or Japanese that runs across"
  :right => "Vertical Japanese, and manga"
}

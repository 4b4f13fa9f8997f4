// Prints an imaginary booklet, for an agent on the phone or an engineer who wants the whole pile.
import ../../share/numbering { Numbering, UnnumberedCount }
import ../../share/printing
import ../../share/printing { FlipEdge, Settings, Stacking }
import ../../share/report { Binding, PageCount, PageNumber }
import ./drawings { FoldedDrawing, SheetDrawing }
import ./layout { Shell }
import ./wording
import ./wording { binding_label, flip_edge_label, stacking_label }

const most_sheets = 12

// The choices are in the address, so a link in a note or from a case shows the same pile.
view SimulatorScreen(
  edit pages: Int = 12,
  edit unnumbered_at_start: Int = 0,
  edit unnumbered_at_end: Int = 0,
  edit first_number: Int = 1,
  edit wanted: Binding = :left,
  edit binding: Binding = :left,
  edit flip_edge: FlipEdge = :short_edge,
  edit stacking: Stacking = :cover_on_top,
) at "/simulator" in Shell {
  live settings = Settings { binding: @binding, flip_edge: @flip_edge, stacking: @stacking }
  live entered = numbering_from(@unnumbered_at_start, @unnumbered_at_end, @first_number)

  <title>"Simulator"</title>
  <hgroup>
    <h1>"Simulator"</h1>
    <p>"See the whole pile that any combination prints, and how it reads once it's folded."</p>
  </hgroup>
  <div class="card controls">
    <label>"Pages" <input type="number" min="1" max="2000" value={edit @pages}/></label>
    <label>
      "Unnumbered at the start"
      <input type="number" min="0" max="2000" value={edit @unnumbered_at_start}/>
    </label>
    <label>
      "Unnumbered at the end"
      <input type="number" min="0" max="2000" value={edit @unnumbered_at_end}/>
    </label>
    <label>
      "First number printed" <input type="number" min="1" max="2000" value={edit @first_number}/>
    </label>
    <label>
      "Spine wanted"
      <select value={edit @wanted}>
        for choice in Binding.all key choice {
          <option value={choice}>"On the {choice.name}"</option>
        }
      </select>
    </label>
    <label>
      "Binding side"
      <select value={edit @binding}>
        for choice in Binding.all key choice {
          <option value={choice}>{binding_label(choice)}</option>
        }
      </select>
    </label>
    <label>
      "Flip edge"
      <select value={edit @flip_edge}>
        for choice in FlipEdge.all key choice {
          <option value={choice}>{flip_edge_label(choice)}</option>
        }
      </select>
    </label>
    <label>
      "Stacking order"
      <select value={edit @stacking}>
        for choice in Stacking.all key choice {
          <option value={choice}>{stacking_label(choice)}</option>
        }
      </select>
    </label>
  </div>
  match (PageCount.of(@pages), @entered) {
    (none, _) => <p class="alert warning">"Enter a page count from 1 to 2,000."</p>
    (_, none) => <p class="alert warning">
      "Enter from 0 to 2,000 unnumbered pages, and a first number from 1 to 2,000."
    </p>
    (some(page_count), some(numbering)) => if numbering.problem(page_count) is some(problem) {
      <p class="alert warning">{problem}</p>
    } else {
      <div class="card stack">
        <h2>"Folded, the booklet reads"</h2>
        <FoldedDrawing
          page_count={page_count}
          numbering={numbering}
          settings={@settings}
          binding={@wanted}
        />
      </div>
      <Pile page_count={page_count} numbering={numbering} settings={@settings}/>
    }
  }
}

fn numbering_from(at_start: Int, at_end: Int, first_number: Int) -> Numbering? {
  Numbering {
    unnumbered_at_start: try UnnumberedCount.of(at_start),
    unnumbered_at_end: try UnnumberedCount.of(at_end),
    first_number: try PageNumber.of(first_number),
  }
}

view Pile(page_count: PageCount, numbering: Numbering, settings: Settings) {
  sheets = printing.sheet_count(page_count)

  <div class="card stack">
    <hgroup>
      <h2>"The pile, from the top down"</h2>
      <p class="padding">{wording.describe_padding(page_count)}</p>
      <p class="numbers">{wording.describe_numbering(page_count, numbering)}</p>
    </hgroup>
    <ol class="tiles pile">
      for depth in 0..min(sheets, most_sheets) {
        <li>
          <p class="eyebrow">
            if depth == 0 { "Top sheet" } else { "Sheet {depth + 1}" }
          </p>
          simulated = printing.printed_sheet(page_count, settings, depth)
          <SheetDrawing sheet={numbering.label_sheet(page_count, simulated)}/>
        </li>
      }
    </ol>
    if sheets > most_sheets { <p class="muted">"and {sheets - most_sheets} more"</p> }
  </div>
}

// Prints an imaginary booklet, for an agent on the phone or an engineer who wants the whole pile.
import ../../share/printing
import ../../share/printing { FlipEdge, Settings, Stacking }
import ../../share/report { Binding, PageCount }
import ./drawings { FoldedDrawing, SheetDrawing }
import ./layout { Shell }
import ./wording
import ./wording { binding_label, flip_edge_label, stacking_label }

const most_sheets = 12

// The choices are in the address, so a link in a note or from a case shows the same pile.
view SimulatorScreen(
  edit pages: Int = 12,
  edit wanted: Binding = :left,
  edit binding: Binding = :left,
  edit flip_edge: FlipEdge = :short_edge,
  edit stacking: Stacking = :cover_on_top,
) at "/simulator" in Shell {
  live settings = Settings { binding: @binding, flip_edge: @flip_edge, stacking: @stacking }

  <title>"Simulator"</title>
  <hgroup>
    <h1>"Simulator"</h1>
    <p>"See the whole pile that any combination prints, and how it reads once it's folded."</p>
  </hgroup>
  <div class="card controls">
    <label>"Pages" <input type="number" min="1" max="2000" value={edit @pages}/></label>
    <label>
      "Spine wanted"
      <select value={edit @wanted}>
        for choice in Binding.all key choice {
          <option value={choice}>"On the {choice.name}"</option>
        }
      </select>
    </label>
    <label>
      "Binding side"
      <select value={edit @binding}>
        for choice in Binding.all key choice {
          <option value={choice}>{binding_label(choice)}</option>
        }
      </select>
    </label>
    <label>
      "Flip edge"
      <select value={edit @flip_edge}>
        for choice in FlipEdge.all key choice {
          <option value={choice}>{flip_edge_label(choice)}</option>
        }
      </select>
    </label>
    <label>
      "Stacking order"
      <select value={edit @stacking}>
        for choice in Stacking.all key choice {
          <option value={choice}>{stacking_label(choice)}</option>
        }
      </select>
    </label>
  </div>
  if PageCount.of(@pages) is some(page_count) {
    <div class="card stack">
      <h2>"Folded, the booklet reads"</h2>
      <FoldedDrawing page_count={page_count} settings={@settings} binding={@wanted}/>
    </div>
    <Pile page_count={page_count} settings={@settings}/>
  } else {
    <p class="alert warning">"Enter a page count from 1 to 2,000."</p>
  }
}

view Pile(page_count: PageCount, settings: Settings) {
  sheets = printing.sheet_count(page_count)

  <div class="card stack">
    <hgroup>
      <h2>"The pile, from the top down"</h2>
      <p class="padding">{wording.describe_padding(page_count)}</p>
    </hgroup>
    <ol class="tiles pile">
      for depth in 0..min(sheets, most_sheets) {
        <li>
          <p class="eyebrow">
            if depth == 0 { "Top sheet" } else { "Sheet {depth + 1}" }
          </p>
          <SheetDrawing sheet={printing.printed_sheet(page_count, settings, depth)}/>
        </li>
      }
    </ol>
    if sheets > most_sheets { <p class="muted">"and {sheets - most_sheets} more"</p> }
  </div>
}

// Drawings of pages and sheets. Their size follows the font's, so a parent can scale them.
import ../../share/numbering { Numbering }
import ../../share/printing
import ../../share/printing { Settings }
import ../../share/report { Binding, Mark, PageCount, Position, Sheet, WayUp }

pub view PageDrawing(mark: Mark, is_flagged: Bool = false) {
  <div class="page" class.flagged={is_flagged}>
    match mark {
      :page(page) if page.is_upside_down => <div class="turned">
        <div class="ink upside-down">
          <b>"{page.number}"</b><span class="sr-only">" upside down"</span>
        </div>
        <span class="upright" data-number="{page.number}"></span>
      </div>
      :page(page) => <div class="ink"><b>"{page.number}"</b></div>
      :front_cover(way) => <Words text="Front cover" way={way}/>
      :back_cover(way) => <Words text="Back cover" way={way}/>
      :no_number(way) => <Words text="No number" way={way}/>
      :blank => <i class="blank">"blank"</i>
      :unknown => <i class="unknown" title="The customer couldn't tell">"?"</i>
    }
  </div>
}

// A page that's known by something other than its number.
view Words(text: Str, way: WayUp) {
  <div class="ink" class.upside-down={way.is_upside_down}>
    <span class="words">{text}</span>
    if way.is_upside_down { <span class="sr-only">" upside down"</span> }
  </div>
}

// Both sides of a sheet. The `flagged` positions are ringed in red.
pub view SheetDrawing(sheet: Sheet, flagged: [Position] = []) {
  <div class="sheet">
    <SideDrawing
      label="Front"
      sheet={sheet}
      positions={[:front_left, :front_right]}
      flagged={flagged}
    />
    <SideDrawing
      label="Back"
      sheet={sheet}
      positions={[:back_left, :back_right]}
      flagged={flagged}
    />
  </div>
}

view SideDrawing(label: Str, sheet: Sheet, positions: [Position], flagged: [Position]) {
  <figure>
    <div class="paper">
      for position in positions key position {
        <PageDrawing mark={sheet.at(position)} is_flagged={flagged.has(position)}/>
      }
    </div>
    <figcaption>{label}</figcaption>
  </figure>
}

// Both sides of a sheet, small enough for a row of a table.
pub view SheetThumbnail(sheet: Sheet) {
  <div class="thumbnail">
    for position in Position.all key position { <PageDrawing mark={sheet.at(position)}/> }
  </div>
}

const most_folded_pages = 12

// The first pages that a reader would find, in the order that they'd come to them.
pub view FoldedDrawing(
  page_count: PageCount,
  numbering: Numbering,
  settings: Settings,
  binding: Binding,
) {
  total = printing.padded_count(page_count)

  <div class="reading">
    for place in 1..=min(total, most_folded_pages) {
      simulated = printing.folded_page(page_count, settings, binding, place)
      <PageDrawing mark={numbering.label(page_count, simulated)}/>
    }
    if total > most_folded_pages { <small>"and {total - most_folded_pages} more"</small> }
  </div>
}

// A closed booklet, with its spine on one side and its text running the way that suits that.
pub view CoverDrawing(binding: Binding) {
  <span class="cover" class.bound-right={binding is :right} aria-hidden="true"></span>
}

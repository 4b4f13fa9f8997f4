// What the engineers found on other cases with the same printer model. It's only for reading.
import icons { Icon }
import widgets/relative_time { RelativeTime }
import ../../src/findings { Finding, FoundBefore }
import ./drawings { SheetThumbnail }

pub view FindingsCard(found: FoundBefore) {
  <section class="card stack findings" aria-label="Found before on this printer">
    <h2><Icon name={icons.lock}/> "Found before on this printer"</h2>
    <ol>
      for finding in found.newest { <FindingEntry finding={finding}/> }
    </ol>
    if found.more > 0 {
      <p class="muted more">"and {found.more.with_commas()} more"</p>
    }
  </section>
}

view FindingEntry(finding: Finding) {
  <li>
    <p class="source">
      <a href="/cases/{finding.number}"><b>"#{finding.number}"</b></a>
      " · {finding.page_count.with_noun("page", "pages")}"
    </p>
    <SheetThumbnail sheet={finding.sheet}/>
    <p class="said">{finding.text}</p>
    <p class="byline"><b>{finding.author}</b> <RelativeTime at={finding.at} is_past={true}/></p>
  </li>
}

// What the form and the desk's page ask about a sheet that nothing explains.
import test_tabs { css }
import server/scenarios
import ./account { joined }
import ./helpers { agent }
import ./main { play }
import ./page_helpers { fill_in }

with scenarios, test_tabs

const back_read_first = "Could the front and the back have been swapped? The front is the side that was facing up on the pile."
const back_read_first_and_upside_down = "Could the front and the back have been swapped? Turn the sheet over from top to bottom, and see if that side was the one facing up."
const empty_pages = "Does the document have empty pages? If so, every empty position should be “Can't tell”, since “Blank” means only the padding at the end."

test "the form asks about one way of holding a sheet, and the desk about each and empty pages" {
  play(() => {
    (sheet, on_form, at_desk): (Str, List<Text>, List<Text>) = each(
      ("2 7 ? ?", [back_read_first], [back_read_first, back_read_first_and_upside_down]),
      ("8 1 - -", [], [empty_pages]),
    )
    home = joined("ann").open_tab("/report")
    fill_in(home, "8", sheet)
    expect home.texts(css(".alert")) == on_form.map(it => "{it} If you have it right, go ahead.")
    home.click("Send report")
    expect agent("mika").open_tab("/cases/1001").texts(css(".alert"))
      == at_desk.map(it => "Worth asking the customer first. {it}")
  })
}

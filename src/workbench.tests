import test_tabs { css }
import server/scenarios { becomes_true, wait }
import ../share/printing
import ../share/printing { Settings }
import ./account { joined }
import ./helpers { agent, correct_report, draft, file_of, open_case, proposal, send_draft }
import ./main { play }
import ./page_helpers { agents_view }

with scenarios, test_tabs

test "an agent drafts and sends a diagnosis, and the customer follows it" {
  play(() => {
    ann = joined("ann")
    address: Text = "/cases/{open_case(ann, sheet: "8 1 7v 2v", binding: :right)}"
    (home, desk) = (ann.open_tab(address), agent("mika").open_tab(address))
    desk.click("Draft this diagnosis")
    desk.click("Add a remark")
    desk.type("Remark for the customer", "Both are under Finishing.")
    expect not desk.is_visible("Send diagnosis")
    desk.click("Save remark")
    wait(10s)
    expect not home.screen().contains("Finishing") and home.count(css(".match, .settings")) == 0

    desk.click("Send diagnosis")
    expect desk.is_visible("Answered") and desk.count(css(".draft")) == 0
    expect becomes_true(10s, () => home.is_visible("Change 2 settings, and print again"))
    expect home.texts(css(".settings b")) == ["Right binding", "Short edge", "Cover on top"]
    expect home.texts(css(".instruction"))
      == ["Change from “Left binding”", "Change from “Long edge”", "Just check it"]
    expect home.texts(css(".answer blockquote")) == ["Both are under Finishing."]
    home.click("That fixed it")
    expect home.is_visible("Closed")
  })
}

test "a sheet that's right gets a diagnosis with nothing to change" {
  play(() => {
    desk = agents_view("8 1 2 7")
    desk.click("Draft this diagnosis")
    expect desk.is_visible("Your top sheet is as it should be") and desk.count(css(".changed")) == 0
    desk.click("Discard")
    expect desk.count(css(".draft")) == 0
  })
}

// The back wasn't reported, so the customer may well have flipped on the long edge.
test "a sheet that only might be right isn't called right, and is printed again" {
  play(() => {
    (ann, mika) = (joined("ann"), agent("mika"))
    number = open_case(ann, sheet: "8 1 ? ?")
    draft(mika, number, used: printing.proper_settings(:left))
    send_draft(mika, number)
    home = ann.open_tab("/cases/{number}")
    expect home.texts(css(".headline")) == ["Check these settings, and print again"]
    expect home.texts(css(".detail")) == ["Check each setting, and print again."]
  })
}

test "an agent whose Send is overtaken by a correction is told that the draft was withdrawn" {
  play(() => {
    ann = joined("ann")
    number = open_case(ann)
    desk = agent("mika").open_tab("/cases/{number}")
    desk.click("Draft this diagnosis")
    desk.set_network(:late_request(2s))
    desk.click("Send diagnosis")
    correct_report(ann, number, sheet: "6 3 4 5")
    wait(10s)
    expect desk.screen().contains("The report has been corrected, so that diagnosis was withdrawn.")
    expect desk.is_visible("The report was corrected, so mika's draft has been withdrawn.")
    expect not desk.is_visible("Send diagnosis") and file_of(ann, number).answer is none
    expect desk.texts(css(".advice")) == ["Set stacking order to “Cover on top”."]
  })
}

// A hidden tab isn't kept up to date, so it never sees the first draft withdrawn.
test "a remark that was written for an earlier report isn't saved on the new draft unasked" {
  play(() => {
    (ann, mika, ren) = (joined("ann"), agent("mika"), agent("ren"))
    number = open_case(ann, sheet: "8 1 7v 2v")
    desk = mika.open_tab("/cases/{number}")
    desk.click("Draft this diagnosis")
    desk.click("Add a remark")
    desk.type("Remark for the customer", "Leave the binding side alone.")
    desk.hide()
    wait(1m)
    correct_report(ann, number, sheet: "1 8 7 2")
    draft(ren, number, used: printing.proper_settings(:right))
    desk.show()
    wait(3s)
    desk.click("Save remark")
    expect proposal(ren, number).value.draft?.diagnosis.remark == ""

    // The text is kept, and they can still save it once they've looked.
    expect desk.value("Remark for the customer") == "Leave the binding side alone."
    desk.type("Remark for the customer", "It's the binding side after all.")
    desk.click("Save remark")
    expect desk.texts(css(".draft blockquote")) == ["It's the binding side after all."]
  })
}

test "a diagnosis is sent once, whatever the network does" {
  play(() => {
    ann = joined("ann")
    number = open_case(ann)
    desk = agent("mika").open_tab("/cases/{number}")
    desk.click("Draft this diagnosis")
    desk.set_network(each(:lost_request(1), :lost_reply(1), :repeat(5s)))
    desk.click("Send diagnosis")
    wait(45s)
    expect file_of(ann, number).history.count(entry => entry.deed is :diagnosed(_)) == 1
    expect not desk.screen().contains("already been sent")
  })
}

test "an agent switches between two matches, and keeps the remark" {
  play(() => {
    desk = agents_view("8 1 ? ?")
    desk.click(css(".match:last-child button"))
    expect desk.texts(css(".draft .changed b")) == ["Short edge"]
    desk.click("Add a remark")
    desk.type("Remark for the customer", "It's under Finishing.")
    desk.click("Save remark")
    desk.click("Draft this diagnosis")
    expect desk.count(css(".draft .changed")) == 0
    expect desk.texts(css(".draft blockquote")) == ["It's under Finishing."]
  })
}

// With one page, neither the flip edge nor the stacking order shows on the sheet.
test "whichever match is sent, the customer is shown the proper value of every setting" {
  play(() => {
    (ann, mika) = (joined("ann"), agent("mika"))
    number = open_case(ann, sheet: "- 1 - -", page_count: 1, binding: :right)
    for used in printing.combinations.filter(it => it.binding is :left) {
      draft(mika, number, used: used)
      send_draft(mika, number)
      home = ann.open_tab("/cases/{number}")
      expect home.texts(css(".settings small")) == ["Binding side", "Flip edge", "Stacking order"]
      expect home.texts(css(".settings b")) == ["Right binding", "Short edge", "Cover on top"]
      expect home.texts(css(".instruction"))
        == ["Change from “Left binding”", "Just check it", "Just check it"]
      home.close()
    }
  })
}

test "a customer who had every setting wrong is told to change all three" {
  play(() => {
    (ann, mika) = (joined("ann"), agent("mika"))
    number = open_case(ann, sheet: "3 6 4v 5v", binding: :left)
    draft(mika, number, used: Settings {
      binding: :right,
      flip_edge: :long_edge,
      stacking: :center_on_top,
    })

    send_draft(mika, number)
    home = ann.open_tab("/cases/{number}")
    expect home.texts(css(".changed b")) == ["Left binding", "Short edge", "Cover on top"]
    expect home.texts(css(".instruction"))
      == ["Change from “Right binding”", "Change from “Long edge”", "Change from “Center on top”"]
  })
}

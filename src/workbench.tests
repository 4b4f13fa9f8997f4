// Drafting and sending a diagnosis on the page, and what its customer then reads.
import test_tabs { css }
import server/scenarios { becomes_true, wait }
import ../share/printing
import ../share/printing { Settings }
import ./account { joined }
import ./helpers { agent, correct_report, draft, file_of, open_case, proposal, send_draft }
import ./main { play }
import ./page_helpers { agents_view, matched_settings }

with scenarios, test_tabs

test "an agent drafts and sends a diagnosis, and the customer follows it" {
  play(() => {
    ann = joined("ann")
    address: Text = "/cases/{open_case(ann, sheet: "8 1 7v 2v", binding: :right)}"
    (home, desk) = (ann.open_tab(address), agent("mika").open_tab(address))
    desk.click("Draft this diagnosis")
    desk.click("Add a remark")
    desk.type("Remark for the customer", "Both are under Finishing.")
    expect not desk.is_visible("Send diagnosis")
    desk.click("Save remark")
    wait(10s)
    expect not home.screen().contains("Finishing") and home.count(css(".match, .settings")) == 0

    desk.click("Send diagnosis")
    expect desk.is_visible("Answered") and desk.count(css(".unsent-diagnosis")) == 0
    expect becomes_true(10s, () => home.is_visible("Change 2 settings, and print again"))
    expect home.texts(css(".settings b")) == ["Right binding", "Short edge", "Cover on top"]
    expect home.texts(css(".instruction"))
      == ["Change from “Left binding”", "Change from “Long edge”", "Just check it"]
    expect home.texts(css(".answer blockquote")) == ["Both are under Finishing."]
    home.click("That fixed it")
    expect home.is_visible("Closed")
  })
}

test "a sheet that's right gets a diagnosis with nothing to change" {
  play(() => {
    desk = agents_view("8 1 2 7")
    desk.click("Draft this diagnosis")
    expect desk.is_visible("Your top sheet is as it should be") and desk.count(css(".changed")) == 0
    desk.click("Discard")
    expect desk.count(css(".unsent-diagnosis")) == 0
  })
}

// The back wasn't reported, so the customer may well have flipped on the long edge.
test "a sheet that only might be right isn't called right, and is printed again" {
  play(() => {
    (ann, mika) = (joined("ann"), agent("mika"))
    number = open_case(ann, sheet: "8 1 ? ?")
    draft(mika, number, used: printing.proper_settings(:left))
    send_draft(mika, number)
    home = ann.open_tab("/cases/{number}")
    expect home.texts(css(".headline")) == ["Check these settings, and print again"]
    expect home.texts(css(".detail")) == ["Check each setting, and print again."]
  })
}

test "an agent whose Send is overtaken by a correction is told that the draft was withdrawn" {
  play(() => {
    ann = joined("ann")
    number = open_case(ann)
    desk = agent("mika").open_tab("/cases/{number}")
    desk.click("Draft this diagnosis")
    desk.set_network(:late_request(2s))
    desk.click("Send diagnosis")
    correct_report(ann, number, sheet: "6 3 4 5")
    wait(10s)
    expect desk.screen().contains("The report has been corrected, so that diagnosis was withdrawn.")
    expect desk.is_visible("The report was corrected, so mika's draft has been withdrawn.")
    expect not desk.is_visible("Send diagnosis") and file_of(ann, number).answer is none
    expect desk.texts(css(".advice")) == ["Set stacking order to “Cover on top”."]
  })
}

// A hidden tab isn't kept up to date, so it never sees the first draft withdrawn.
test "a remark that was written for an earlier report isn't saved on the new draft unasked" {
  play(() => {
    (ann, mika, ren) = (joined("ann"), agent("mika"), agent("ren"))
    number = open_case(ann, sheet: "8 1 7v 2v")
    desk = mika.open_tab("/cases/{number}")
    desk.click("Draft this diagnosis")
    desk.click("Add a remark")
    desk.type("Remark for the customer", "Leave the binding side alone.")
    desk.hide()
    wait(1m)
    correct_report(ann, number, sheet: "1 8 7 2")
    draft(ren, number, used: printing.proper_settings(:right))
    desk.show()
    wait(3s)
    desk.click("Save remark")
    expect proposal(ren, number).value.draft?.diagnosis.remark == ""

    // The text is kept, and they can still save it once they've looked.
    expect desk.value("Remark for the customer") == "Leave the binding side alone."
    desk.type("Remark for the customer", "It's the binding side after all.")
    desk.click("Save remark")
    expect desk.texts(css(".unsent-diagnosis blockquote")) == ["It's the binding side after all."]
  })
}

test "a diagnosis is sent once, whatever the network does" {
  play(() => {
    ann = joined("ann")
    number = open_case(ann)
    desk = agent("mika").open_tab("/cases/{number}")
    desk.click("Draft this diagnosis")
    desk.set_network(each(:lost_request(1), :lost_reply(1), :repeat(5s)))
    desk.click("Send diagnosis")
    wait(45s)
    expect file_of(ann, number).history.count(entry => entry.deed is :diagnosed(_)) == 1
    expect not desk.screen().contains("already been sent")
  })
}

test "an agent switches between two matches, and keeps the remark" {
  play(() => {
    desk = agents_view("8 1 ? ?")
    desk.click(css(".match:last-child button"))
    expect desk.texts(css(".unsent-diagnosis .changed b")) == ["Short edge"]
    desk.click("Add a remark")
    desk.type("Remark for the customer", "It's under Finishing.")
    desk.click("Save remark")
    desk.click("Draft this diagnosis")
    expect desk.count(css(".unsent-diagnosis .changed")) == 0
    expect desk.texts(css(".unsent-diagnosis blockquote")) == ["It's under Finishing."]
  })
}

// With one page, neither the flip edge nor the stacking order shows on the sheet.
test "whichever match is sent, the customer is shown the proper value of every setting" {
  play(() => {
    (ann, mika) = (joined("ann"), agent("mika"))
    number = open_case(ann, sheet: "- 1 - -", page_count: 1, binding: :right)
    for used in printing.combinations.filter(it => it.binding is :left) {
      draft(mika, number, used: used)
      send_draft(mika, number)
      home = ann.open_tab("/cases/{number}")
      expect home.texts(css(".settings small")) == ["Binding side", "Flip edge", "Stacking order"]
      expect home.texts(css(".settings b")) == ["Right binding", "Short edge", "Cover on top"]
      expect home.texts(css(".instruction"))
        == ["Change from “Left binding”", "Just check it", "Just check it"]
      home.close()
    }
  })
}

test "a customer who had every setting wrong is told to change all three" {
  play(() => {
    (ann, mika) = (joined("ann"), agent("mika"))
    number = open_case(ann, sheet: "3 6 4v 5v", binding: :left)
    draft(mika, number, used: Settings {
      binding: :right,
      flip_edge: :long_edge,
      stacking: :center_on_top,
    })

    send_draft(mika, number)
    home = ann.open_tab("/cases/{number}")
    expect home.texts(css(".changed b")) == ["Left binding", "Short edge", "Cover on top"]
    expect home.texts(css(".instruction"))
      == ["Change from “Right binding”", "Change from “Long edge”", "Change from “Center on top”"]
  })
}

// ## Booklets with unnumbered pages

test "a back that's upside down only needs the flip edge changed" {
  play(() => {
    tab = agents_view("B F Nv Nv", page_count: 16, numbering: "2/2/1")
    tab.click("Draft this diagnosis")
    expect tab.texts(css(".changed small")) == ["Flip edge"]
    expect not tab.screen().contains("insert")
  })
}

test "a sheet with its covers in place is called right" {
  play(() => {
    tab = agents_view("B F N N", page_count: 16, numbering: "2/2/1")
    expect matched_settings(tab) == "Left binding, Short edge, Cover on top"
    tab.click("Draft this diagnosis")
    expect tab.texts(css(".headline")) == ["Your top sheet is as it should be"]
  })
}

test "a sheet with no numbers or covers could be bound on either side, so it isn't called right" {
  play(() => {
    tab = agents_view("N N N N", page_count: 16, numbering: "2/2/1")
    expect matched_settings(tab)
      == "Left binding, Short edge, Cover on top, Right binding, Short edge, Cover on top"
    expect tab.is_visible("To narrow it down, ask the customer about: front left, front right.")
    (nth, headline) =
      each((1, "Check these settings, and print again"), (2, "Change 1 setting, and print again"))
    tab.click(css(".match:nth-of-type({nth}) button"))
    expect tab.texts(css(".headline")) == [headline]
  })
}

test "a diagnosis says how to bring a back cover outside, even if the sheet is right" {
  play(() => {
    (page_count, sheet, advice) = each(
      (
        10,
        "- F N -",
        "2 blanks will follow the back cover. To bring it to the outside, insert 2 empty pages earlier in the document.",
      ),
      (
        11,
        "- F N B",
        "1 blank will follow the back cover. To bring it to the outside, insert 1 empty page earlier in the document.",
      ),
    )
    ann = joined("ann")
    number = open_case(ann, sheet, page_count: page_count, numbering: "2/2/1")
    desk = agent("mika").open_tab("/cases/{number}")
    desk.click("Draft this diagnosis")
    expect desk.count(css(".match")) == 1
      and desk.texts(css(".unsent-diagnosis .back-cover")) == [advice]
    desk.click("Send diagnosis")
    home = ann.open_tab("/cases/{number}")
    expect home.texts(css(".headline")) == ["Your top sheet is as it should be"]
    expect home.texts(css(".answer .back-cover")) == [advice]

    // The history keeps what was said of the report that it was sent for.
    correct_report(ann, number, numbering: "2/0/1")
    home.reload()
    expect home.texts(css(".detail"))
      == ["No setting has to change.", advice, "Unnumbered at the end: 2 → 0"]
  })
}

test "it says so beside a change of settings, and only if there are unnumbered pages at the end" {
  play(() => {
    (numbering, is_said) = each(("2/1/1", true), ("2/0/1", false))
    tab = agents_view("- F - Nv", page_count: 9, numbering: numbering)
    tab.click("Draft this diagnosis")
    expect tab.texts(css(".changed small")) == ["Flip edge"]
    expect tab.screen().contains("insert 3 empty pages") == is_said
  })
}

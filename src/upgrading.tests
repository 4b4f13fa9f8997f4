// Starts this build on data folders that earlier builds wrote, each in a scene. A test's client
// would repeat that scene's idempotency keys, so these save only through the page.
import test_tabs { css }
import server/scenarios { wait }
import ../share/report { report_of }
import ./account { signed_in }
import ./helpers { file_of, long_edge, proposal }
import ./main { play_on }
import ./page_helpers { case_numbers, disabled_notice, fill_in }
import ./workflow { Diagnosis }

with scenarios, test_tabs

// ## The old data
// Never edit these folders or write them again, since this build wouldn't write the same bytes.

// Commit 085c52c, the last without numberings, wrote this. Ann reported three cases, and Mika
// passed on one, answered one and drafted one.
const before_numbering = embed "before_numbering/"

const passed_on = 1001
const answered = 1002
const drafted = 1003

// Commit 0372380, the last without "Found before on this printer", wrote this. Ann reported two
// cases, and Kenji handed back the first.
const before_findings = embed "before_findings/"

// Commit 029cb8e wrote this. There, respelling a model took away the answer, and a disabled
// account's cases stayed in the lanes.
const before_respelling = embed "before_respelling/"

// Ann's advice failed on both of these. Mika passed on the first, and then respelled its model,
// which left it Open with no answer. On the second, Ann changed the sheet, changed it back, and
// respelled the model.
const respelled = 1001
const changed_back = 1002

// Kenji handed this back. Its model is "Kiri Lー420", with the long vowel mark.
const found = 1003

// Eve reported this, and then the admin disabled her.
const spam = 1004

fn play_on_old_data(folder: [(Str, [u8])], scene: fn()) {
  [(_, first_log), (_, second_log)] = folder else panic("a data folder has two logs")
  play_on([("data/state.0", first_log), ("data/state.1", second_log)], () => {
    wait(1h)  // The clock starts where it did when the data was saved.
    scene()
  })
}

// ## Reports, drafts and answers

fn saved_diagnosis() -> Diagnosis {
  Diagnosis { report: report_of(8, :left, "8 1 7v 2v"), used: long_edge, remark: "" }
}

test "an old case that was with the engineers still is, and now has a question" {
  play_on_old_data(before_numbering, () => {
    mika = signed_in("mika")
    file = file_of(mika, passed_on)
    expect file.status is :with_engineers and file.report == report_of(16, :left, "14 ? ? 13")
    expect file.history.map(entry => copy entry.deed) == [:reported(file.report), :escalated]
    tab = mika.open_tab("/cases/{passed_on}")
    expect tab.texts(css(".verdict")) == ["None of the 8 combinations explains this sheet"]
    expect tab.texts(css(".alert")) == [
      "Worth asking the customer first. Does the numbering start later? The sheet would fit a document with 2 unnumbered pages at the start.",
    ]
  })
}

test "an old draft can be sent" {
  play_on_old_data(before_numbering, () => {
    mika = signed_in("mika")
    expect proposal(mika, drafted).value.draft?.diagnosis == saved_diagnosis()
    mika.open_tab("/cases/{drafted}").click("Send diagnosis")
    expect file_of(signed_in("ann"), drafted).answer == saved_diagnosis()
  })
}

test "an old case that was answered shows the same answer" {
  play_on_old_data(before_numbering, () => {
    ann = signed_in("ann")
    file = file_of(ann, answered)
    expect file.status is :answered and file.answer == saved_diagnosis()
    tab = ann.open_tab("/cases/{answered}")
    expect tab.texts(css(".headline")) == ["Change 1 setting, and print again"]
    expect tab.texts(css(".instruction"))
      == ["Just check it", "Change from “Long edge”", "Just check it"]
    expect tab.texts(css(".detail")) == ["Set flip edge to “Short edge”."]

    // The form gives back just what was saved, so it can't withdraw the answer by itself.
    tab.click("Correct the report")
    tab.click("Save correction")
    expect tab.screen().contains("Nothing in the report has changed.")
  })
}

test "an old case gets back the answer that respelling its model took, and can be passed on" {
  play_on_old_data(before_respelling, () => {
    mika = signed_in("mika")
    expect file_of(mika, respelled).status is :open
    tab = mika.open_tab("/cases/{respelled}")
    expect tab.texts(css(".answer .headline")) == ["Change 1 setting, and print again"]
    tab.type("What should they know?", "Is the flip edge ignored?")
    tab.click("Pass to engineers")
    expect file_of(mika, respelled).status is :with_engineers
  })
}

test "an old case doesn't get back an answer that another correction took" {
  play_on_old_data(before_respelling, () => {
    file = file_of(signed_in("mika"), changed_back)
    expect file.status is :open and file.answer is none and not file.allowed.has(:escalate)
  })
}

// ## Disabled accounts

test "an account that was already disabled has its case out of the lanes until it's enabled" {
  play_on_old_data(before_respelling, () => {
    tab = signed_in("admin").open_tab("/cases/{spam}")
    expect tab.is_visible(disabled_notice)
    tab.click("Desk")
    expect case_numbers(tab) == ["#1001", "#1002", "#1003"]
    tab.click("People")
    tab.click("Change eve@example.com")
    tab.click("Enable")
    tab.click("Desk")
    expect case_numbers(tab) == ["#1001", "#1002", "#1003", "#1004"]
  })
}

// ## Findings

test "a long finding that an earlier build saved is listed in full, and fits the window" {
  set_time_limit(2m)
  play_on_old_data(before_findings, () => {
    tab = signed_in("mika").open_tab("/cases/1002")
    tab.resize(each(1_280, 390), 800)
    expect tab.texts(css(".findings .said")) == ["Driver_4.3".repeat(400)]
    expect not tab.overflows_horizontally(css("html, .card, .findings li, .findings .said"))
  })
}

test "an old finding is listed whatever was typed for the hyphen, and its model shows as typed" {
  play_on_old_data(before_respelling, () => {
    (printer, is_same) = each(
      ("Kiri L-420", true),
      ("Kiri Lｰ420", true),
      ("Ｋｉｒｉ\u{3000}Ｌー４２０", true),
      ("Kiri\u{200b}L420", true),
      ("Kiri L4200", false),
      ("Kiri L一420", false),  // That's the kanji for one.
    )
    (home, mika) = (signed_in("ann").open_tab("/report"), signed_in("mika"))
    fill_in(home, "8", "8 1 7v 2v")
    home.type("Printer model", printer)
    home.click("Send report")
    desk = mika.open_tab("/cases/1005")
    expect desk.texts(css(".findings a")).join("") == if is_same { "#{found}" } else { "" }
    expect file_of(mika, 1005).report.printer == printer
    desk.visit("/cases/{found}")
    expect desk.has_text(css("main > header"), "Kiri Lー420")
  })
}

// Starts this build on a data folder that commit 029cb8e wrote, in a scene. A test's client would
// repeat that scene's idempotency keys, so these save only through the page.
import test_tabs { css }
import server/scenarios { wait }
import ./account { signed_in }
import ./helpers { file_of }
import ./main { play_on }
import ./page_helpers { case_numbers, disabled_notice, fill_in }

with scenarios, test_tabs

const first_log: [u8] = embed "before_respelling/state.0"
const second_log: [u8] = embed "before_respelling/state.1"

// Ann's advice failed on both of these. Mika passed on the first, and then respelled its model,
// which left it Open with no answer. On the second, Ann changed the sheet, changed it back, and
// respelled the model.
const respelled = 1001
const changed_back = 1002

// Kenji handed this back. Its model is "Kiri Lー420", with the long vowel mark.
const found = 1003

// Eve reported this, and then the admin disabled her.
const spam = 1004

fn play_on_old_data(scene: fn()) {
  play_on([("data/state.0", first_log), ("data/state.1", second_log)], () => {
    wait(1h)  // The clock starts where it did when the data was saved.
    scene()
  })
}

test "an old case gets back the answer that respelling its model took, and can be passed on" {
  play_on_old_data(() => {
    mika = signed_in("mika")
    expect file_of(mika, respelled).status is :open
    tab = mika.open_tab("/cases/{respelled}")
    expect tab.texts(css(".answer .headline")) == ["Change 1 setting, and print again"]
    tab.type("What should they know?", "Is the flip edge ignored?")
    tab.click("Pass to engineers")
    expect file_of(mika, respelled).status is :with_engineers
  })
}

test "an old case doesn't get back an answer that another correction took" {
  play_on_old_data(() => {
    file = file_of(signed_in("mika"), changed_back)
    expect file.status is :open and file.answer is none and not file.allowed.has(:escalate)
  })
}

test "an account that was already disabled has its case out of the lanes until it's enabled" {
  play_on_old_data(() => {
    tab = signed_in("admin").open_tab("/cases/{spam}")
    expect tab.is_visible(disabled_notice)
    tab.click("Desk")
    expect case_numbers(tab) == ["#1001", "#1002", "#1003"]
    tab.click("People")
    tab.click("Change eve@example.com")
    tab.click("Enable")
    tab.click("Desk")
    expect case_numbers(tab) == ["#1001", "#1002", "#1003", "#1004"]
  })
}

test "an old finding is listed whatever was typed for the hyphen, and its model shows as typed" {
  play_on_old_data(() => {
    (printer, is_same) = each(
      ("Kiri L-420", true),
      ("Kiri Lｰ420", true),
      ("Ｋｉｒｉ\u{3000}Ｌー４２０", true),
      ("Kiri\u{200b}L420", true),
      ("Kiri L4200", false),
      ("Kiri L一420", false),  // That's the kanji for one.
    )
    (home, mika) = (signed_in("ann").open_tab("/report"), signed_in("mika"))
    fill_in(home, "8", "8 1 7v 2v")
    home.type("Printer model", printer)
    home.click("Send report")
    desk = mika.open_tab("/cases/1005")
    expect desk.texts(css(".findings a")).join("") == if is_same { "#{found}" } else { "" }
    expect file_of(mika, 1005).report.printer == printer
    desk.visit("/cases/{found}")
    expect desk.has_text(css("main > header"), "Kiri Lー420")
  })
}

import test_tabs { BrowserTab, css, open_blank_tab, open_tab }
import ../helpers { click_card, paste_alignment, rows_aside, tab_with, trees }

with test_tabs

test "the alignment, the marks and the length outlast a reload" {
  tab = tab_with(trees)
  tab.click("Oak1")
  tab.click("Oak2")
  tab.type("Longest window", "2")
  tab.reload()
  tab.reload()
  expect tab.texts(css(".marked .name")) == ["Oak1", "Oak2"]
  expect tab.texts(css(".find-title strong")) == ["Columns 5–6"]
}

test "two tabs keep their own work, and the one that last changed is saved whole" {
  first = tab_with(trees)
  second = open_tab("/")
  paste_alignment(second, "Ash AC\nBay AG")
  first.click("Yew")
  expect second.texts(css(".rows .name")) == ["Ash", "Bay"]
  second.reload()
  expect second.texts(css(".rows .name")) == ["Ash", "Bay"]
  expect open_tab("/").texts(css(".marked .name")) == ["Yew"]
}

test "saved work that's damaged is passed over" {
  tab = open_blank_tab()
  tab.store(:local, "work", `{"title":"Bad","text":"AC\nA","marked":[true],"longest":9}`)
  tab.visit("/")
  expect tab.is_visible("Made-up sundews") and tab.is_visible("4 of 36 rows")
  tab.store(:local, "work", `{"title":"Odd","text":"AC\nAG","marked":[true],"longest":9}`)
  later = open_tab("/")
  expect later.is_visible("Odd") and later.is_visible("0 of 2 rows")
}

test "the page works on when it can't save, and says so" {
  tab = open_tab("/")
  tab.set_storage_full(true)
  paste_alignment(tab, trees)
  expect tab.is_visible("5 sequences · 12 columns") and tab.is_visible("No room to save this")
  tab.set_storage_full(false)
  tab.click("Elm")
  expect not tab.is_visible("No room to save this")
}

test "switching to the sample can be undone" {
  tab = tab_with(trees)
  tab.click("Fir")
  tab.click("Paste an alignment")
  tab.click("Use the sample")
  tab.click("Undo")
  tab.reload()
  expect tab.texts(css(".marked .name")) == ["Fir"]
}

test "saved work that's padded with question marks opens without them, and keeps its marks" {
  tab = open_blank_tab()
  tab.store(:local, "work", json.encode(Work { text: helpers.padded, marked: [true, false] }))
  tab.visit("/")
  expect tab.texts(css(".marked .name")) == ["Oak"]
  click_card(tab, 1)
  expect tab.texts(css(".own-positions li")) == ["Position 1–6 of Oak"]
}

test "a row stays aside through a reload and an Undo, and a new alignment has none" {
  tab = helpers.oak_tab(helpers.grove("Oak Elm Ash Fir"))
  tab.click("Set Ash aside")
  tab.reload()
  expect rows_aside(tab) == ["Ash"]
  paste_alignment(tab, trees)
  expect rows_aside(tab) == []
  tab.click("Undo")
  expect rows_aside(tab) == ["Ash"] and tab.texts(css(".marked .name")) == ["Oak"]
  expect rows_aside(open_tab("/")) == ["Ash"]
}

test "Undo restores a row that was set aside on the sample" {
  tab = open_tab("/")
  tab.click("Set Bog sundew 2 aside")
  tab.click("Paste an alignment")
  tab.click("Use the sample")
  expect rows_aside(tab) == []
  tab.click("Undo")
  expect rows_aside(tab) == ["Bog sundew 2"] and tab.is_visible("4 of 36 rows")
}

test "older saved work has no row aside, and damaged work has only rows that exist" {
  (field, expected) = each(("", ""), (`,"aside":[7,1,-1,1]`, "Elm"))
  tab = open_blank_tab()
  saved = `{"title":"Old","text":"Oak AC\nElm AG","marked":[true,false],"longest":9`
  tab.store(:local, "work", "{saved}{field}}")
  tab.visit("/")
  expect rows_aside(tab).join(" ") == expected and tab.texts(css(".marked .name")) == ["Oak"]
}

// An earlier version of the page accepted this text.
const refused_text = "ACGT.CGTAC GG\nACGTACGTAC GT"

test "saved work that's no longer accepted is kept, and shown with the reason" {
  tab = open_blank_tab()
  tab.store(:local, "work", json.encode(Work { title: "Mine", text: refused_text }))
  tab.visit("/")
  tab.press("escape")
  tab.click("Bog sundew 1")
  later = open_tab("/")
  expect later.is_visible("Your alignment") and later.value("Aligned sequences") == refused_text
  expect later.has_text(css(".draft-state"), "Line 1 has “.”")
  later.type("Aligned sequences", refused_text.replace(".", "-"))
  later.click("View it")
  later.reload()
  expect later.texts(css(".subject > *")) == ["Mine", "2 sequences · 12 columns"]
  expect not later.is_visible("Your alignment")
}

test "an Undo doesn't throw away what was pasted since" {
  tab = tab_with(trees)
  tab.click("Paste an alignment")
  tab.click("Use the sample")
  paste_alignment(tab, "Ash AC\nBay AG")
  tab.click("Undo")
  expect tab.is_visible("5 sequences · 12 columns") and tab.is_visible("Undo")
  tab.click("Undo")
  expect tab.texts(css(".rows .name")) == ["Ash", "Bay"]
}

test "a look at the sample in another tab doesn't cost this tab its work" {
  other = open_tab("/")
  tab = tab_with(trees)
  other.click("Bog sundew 1")
  tab.reload()
  expect tab.is_visible("5 sequences · 12 columns")
}

type Step = paste | use_sample | undo | reload | work_elsewhere

fn take_step(tab: BrowserTab, step: Step, number: Int) {
  if tab.is_visible("Your alignment") { tab.press("escape") }
  match step {
    :paste => {
      tab.click("Paste an alignment")
      tab.type("Aligned sequences", trees)
      tab.type("Title", "Paste {number}")
      tab.click("View it")
    }
    :use_sample => {
      tab.click("Paste an alignment")
      tab.click("Use the sample")
    }
    :undo => if tab.is_visible("Undo") {
      // F8 goes to the newest toast's button.
      tab.press("f8")
      tab.press("enter")
    }
    :reload => tab.reload()
    :work_elsewhere => {
      other = open_tab("/")
      take_step(other, :paste, 100 + number)
      other.close()
      tab.reload()
    }
  }
}

fn title_in_hand(tab: BrowserTab) -> Text {
  if tab.is_visible("Your alignment") { return tab.value("Title") }
  tab.texts(css(".subject strong"))[0]
}

test "after any step, her work is still there, or an Undo or a reload brings it back" {
  set_time_limit(180s)
  tab = open_blank_tab()
  tab.store(:local, "work", json.encode(Work { title: "Mine", text: each(trees, refused_text) }))
  tab.visit("/")
  tab.set_frame_rate(10)
  var before: Text = "Mine"
  var steps: List<Step> = [Step.all[each(0..5)]]
  steps.extend(Step.all)
  for number, step in steps {
    take_step(tab, step, number)
    if before != sample.title and title_in_hand(tab) != before {
      take_step(tab, if tab.is_visible("Undo") { :undo } else { :reload }, number)
      expect title_in_hand(tab) == before
    }

    before = title_in_hand(tab)
  }
}

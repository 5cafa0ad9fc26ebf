import test_tabs { BrowserTab, css }
import ../page_helpers { open_page, texts }

with test_tabs

test "too many customers are refused with words that give the limit" {
  set_time_limit(120s)
  tab = open_page()
  tab.click("Settings")
  tab.type("Customers", "20000000")
  tab.click("Save")
  expect tab.has_text(css("dialog form"), "from 1 to 10,000,000")
  tab.click("Cancel")
  expect texts(tab, ".totals h2") == ["Mailing of 250,000"]
}

// `below` and `above` are just outside the range.
data Limited { label: Text, range: Text, below: Text, above: Text }

const limited: List<Limited> = [
  Limited { label: "Customers", range: "from 1 to 10,000,000", below: "0", above: "10000001" },
  Limited { label: "Commonest row count", range: "from 0 to 180", below: "-1", above: "181" },
  Limited { label: "Most sheets in a DL", range: "from 1 to 99", below: "0", above: "100" },
  Limited { label: "Most sheets in a C5", range: "from 1 to 99", below: "0", above: "100" },
  Limited { label: "DL postage (£)", range: "from 0 to 100", below: "-0.01", above: "100.01" },
  Limited { label: "C5 postage (£)", range: "from 0 to 100", below: "-0.01", above: "100.01" },
  Limited { label: "C4 postage (£)", range: "from 0 to 100", below: "-0.01", above: "100.01" },
  Limited { label: "Each printed sheet (£)", range: "from 0 to 100", below: "-1", above: "100.01" },
]

// The words on the screen that belong to a field.
fn said_of(tab: BrowserTab, label: Str) -> Text {
  ids = (tab.attribute(label, "aria-describedby") else "").words().list()
  ids.flat_map(id => texts(tab, "[id='{id}']")).join(" ").lower_ascii()
}

test "every field that refuses a value says what it accepts" {
  set_time_limit(120s)
  tab = open_page()
  tab.click("Settings")
  expect tab.count(css("dialog input")) == limited.size

  for wrong in 0..5 {
    for field in limited {
      tab.type(field.label, [field.below, field.above, "", "lots", "0.125"][wrong])
    }

    tab.click("Save")
    for field in limited {
      expect said_of(tab, field.label).contains(field.range)
      expect tab.attribute(field.label, "aria-invalid") == "true"

      // A number that's out of range gets its type's message too, which has to agree with the hint.
      shown = texts(tab, ".setting").first_where(it => it.starts_with(field.label)) else ""
      if wrong < 2 { expect shown.contains("{field.range}.") }
    }
  }

  expect tab.stored(:local, "plan") is none
}

test "both ends of each range are accepted, and are there when Settings is next opened" {
  set_time_limit(120s)
  tab = open_page()
  tab.click("Settings")
  lowest: List<Text> = ["1", "0", "1", "1", "0.00", "0.00", "0.00", "0.00"]
  highest: List<Text> = ["10000000", "180", "99", "99", "100.00", "100.00", "100.00", "100.00"]
  for ends in [lowest, highest] {
    for at, field in limited { tab.type(field.label, ends[at]) }
    tab.click("Save")
    tab.click("Settings")
    expect limited.map(field => tab.value(field.label)) == ends
  }
}

test "saving one setting doesn't undo another tab's change to another" {
  set_time_limit(120s)
  (first, second) = (open_page(), open_page())
  first.click("Settings")
  first.type("Commonest row count", "5")
  second.click("Settings")
  second.type("Customers", "7")
  second.click("Save")
  first.click("Save")
  second.click("Settings")
  expect (second.value("Customers"), second.value("Commonest row count")) == ("7", "5")
}

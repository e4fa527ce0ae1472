// What the scenes of more than one subject type into the page, or read from it.
import test_tabs { BrowserTab, css }

// All that the page is saying apart from its screen: toasts, notices, errors and dialogs. To check
// that it gives no warning, compare the whole of this.
pub fn messages(tab: BrowserTab) -> List<Text> {
  tab.texts(css(".toast, #notices, .form-error, .field-error, dialog"))
    .map(it => it.replace("×", "").trim())
}

// The heading of each card in one of the board's lanes, from the top.
pub fn lane(tab: BrowserTab, name: Str) -> List<Text> {
  tab.texts(css(".lane-{name} .heading > *")).chunks(3).map(parts => parts.join(", "))
}

// Types all of a trip but its trailers. It runs from the 27th to the 28th of the month.
pub fn fill_in_trip(tab: BrowserTab, month: Str = "2027-02") {
  tab.type("From", "Katherine")
  tab.type("To", "Kununurra")
  tab.type("Distance in km", "1515")
  tab.type("Departure", "{month}-27T06:00")
  tab.type("Arrival", "{month}-28T14:30")
}

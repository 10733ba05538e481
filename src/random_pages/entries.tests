// Reads a printed report back, as a student would.
import /src/model { Statement }
import ./pages { label_of }

// What's printed about one line.
pub data Entry { equation: Text, verdict: Text = "", advice: List<Text> = [] }

pub fn Entry.is_trusted(self) -> Bool {
  ["given", "valid", "rounded", "close"].any(word => @verdict.starts_with(word))
}

pub fn Entry.is_blamed(self) -> Bool { not @is_trusted() and not @verdict.starts_with("inherits") }

pub fn entries_in(text: Str) -> List<Entry> {
  var entries = List<Entry>()
  for row in text.cut_text("\n\n").0.lines() {
    if row.strip_prefix("{label_of(entries.size)}. ") is some(equation) {
      entries.push(Entry { equation })
      continue
    }

    edit entry = entries[entries.size - 1]
    if entry.verdict.is_empty() {
      entry.verdict = row.trim()
    } else {
      entry.advice.push(row.trim())
    }
  }

  entries
}

// Returns every verdict and row of advice.
pub fn rows_in(entries: [Entry]) -> List<Text> {
  entries.flat_map(entry => [entry.verdict] + entry.advice)
}

// Splits a list at the commas that aren't inside a call.
pub fn items_in(list: Str) -> List<Text> {
  var items = List<Text>(), item = ""
  for piece in list.split(',') {
    item = if item.is_empty() { copy piece.trim() } else { "{item},{piece}" }
    if item.count("(") == item.count(")") { items.push(replace(edit item, "")) }
  }

  items.filter(each => not each.is_empty())
}

pub fn statements(texts: [Text]) -> List<Statement> { texts.map(text => Statement(text)) }

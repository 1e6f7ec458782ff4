// Lays out a sorted list of entries, as aligned columns or as tab-separated values.
import printf
import unicode
import ./contingency { excess }
import ./forms { Forms }
import ./ranking { Entry }

pub type Format = table | tsv

// This is wider than any number, and than nearly any real word.
const max_width = 40

const max_forms_in_table = 3

table Column     | is_text: Bool {
  rank           | false
  first          | true
  second         | true
  log_likelihood | false
  fisher_p       | false
  relation       | true
  both           | false
  first_only     | false
  second_only    | false
  neither        | false
}

fn cell(column: Column, entry: Entry, index: Size) -> Text {
  // Only partners are shown with a rank, and words that avoid each other get a minus sign.
  claim if column == :rank {
    result == if excess(entry.pair.cells) > 0 { signed_decimal(index + 1) } else { "-" }
  }

  claim if column == :log_likelihood { result.starts_with("-") == (excess(entry.pair.cells) < 0) }

  match column {
    :rank => if entry.rank(index) is some(rank) { "{rank}" } else { "-" }
    :first => printf.replace_control_chars(entry.pair.first)
    :second => printf.replace_control_chars(entry.pair.second)

    // The sign keeps avoiding words at the bottom even if the reader sorts by this column.
    :log_likelihood => "{if entry.relation == :avoid { "-" } else { "" }}{entry.likelihood.text()}"
    :fisher_p => entry.fisher.text()
    :relation => entry.relation.name
    :both => "{entry.pair.cells.both}"
    :first_only => "{entry.pair.cells.first_only}"
    :second_only => "{entry.pair.cells.second_only}"
    :neither => "{entry.pair.cells.neither}"
  }
}

fn forms_cell(forms: Forms, entry: Entry, format: Format) -> Text {
  all = forms[(entry.pair.first, entry.pair.second)].sorted_by(
    form => (-form.cells.both, form.first, form.second)
  )
  shown = if format == :table { all.first_items(max_forms_in_table) } else { all[..] }

  var parts = shown.map(form => "{form.first} {form.second} {form.cells.both}")
  if shown.size < all.size { parts.push("+{all.size - shown.size}") }
  printf.replace_control_chars(parts.join(", "))
}

// There may be millions of entries, so each line is made as it's written, and never stored.
pub fn write<E>(entries: [Entry], forms: Forms?, format: Format, add: fn([u8]) fails E) {
  widths = if format == :table { some(column_widths(entries)) } else { none }
  add(line(widths, column => column.name, forms.map(_ => "forms")))
  for index, entry in entries {
    last = forms.map(all => forms_cell(all, entry, format))
    add(line(widths, column => cell(column, entry, index), last))
  }
}

fn column_widths(entries: [Entry]) -> List<Int> {
  // Whatever else is listed, no cell gets more padding than this.
  claim every width in result { width <= max_width }

  var widths = Column.all.map(column => Int(column.name.size))
  for index, entry in entries {
    for at, column in Column.all {
      width = unicode.display_width(cell(column, entry, index))
      if width <= max_width { widths[at] = max(widths[at], width) }
    }
  }

  widths
}

// Pads the cells to these widths, or if there are none, puts tabs between them. A cell of forms
// comes last, so it's never padded.
fn line(widths: List<Int>?, cell_of: fn(Column) -> Text, forms: Str?) -> Text {
  gap = if widths is none { "\t" } else { "  " }
  var text = ""
  for at, column in Column.all {
    if at > 0 { text.add(gap) }

    text.add(match widths {
      none => cell_of(column)
      some(all) if column.is_text => unicode.pad_end(cell_of(column), all[at])
      some(all) => unicode.pad_start(cell_of(column), all[at])
    })
  }

  if forms is some(last) { text.add("{gap}{last}") }
  text + "\n"
}

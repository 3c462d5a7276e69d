// Has the C code confirm the old rows that a comparison shows. The search predicts each row, since
// asking the C code about every pair of flights would be far too slow. But wherever the C code is
// asked, its answer is the one that's shown.
import ./journey { Journey }
import ./old_lookup { OldTable, gave_first_matches }
import ./row { Row, is_first_match }

// How often the C code is asked. Its calls take much of a comparison's time, and a season would get
// the same few rows from it over and over.
pub type Asking = for_each_connection | once_for_each_row

// `confirmed` has the positions of the rows that the C code needn't be asked about again.
pub type Confirmer { old_table: OldTable, asking: Asking, confirmed: Set<Size> }

pub fn Confirmer.new(rows: [Row], asking: Asking) -> Confirmer {
  Confirmer { old_table: OldTable.load(rows), asking, confirmed: Set() }
}

// Returns the position of the journey's old row, which the search has predicted.
pub fn Confirmer.confirm(edit self, predicted: Size, journey: Journey) -> Size {
  // Not asking never changes the answer.
  claim every rows: List<Row> {
    if gave_first_matches(rows) and is_first_match(rows, predicted, journey) { result == predicted }
  }

  if @confirmed.has(predicted) { return predicted }
  answer = @old_table.find(journey)
  if @asking is :once_for_each_row { @confirmed.add(answer) }
  answer
}

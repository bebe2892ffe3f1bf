// The options that bear on how a table is read.
import ./numeral { DecimalMark }

// What the user has said about the table.
pub data Choices {
  label: Text? = none,           // The column that names the rows.
  ignored: List<Text> = [],      // The columns to take no notice of.
  ratio_names: List<Text> = [],  // The columns to judge by ratio.
  decimal: DecimalMark? = none,
  fill: Bool = false,
}

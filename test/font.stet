// The Latin, Greek and Cyrillic letters of DejaVu Serif Bold, which is the widest of the poster's
// fonts. Their widths are from the font's own file, to the nearest fiftieth of an em.
const letters_by_width: List<(F64, Text)> = [
  (0.30, "ʹ"),
  (0.36, "jĵј"),
  (0.38, "ilìíîïĩīĭįıĺļľŀłіїӏ"),
  (0.44, "fſ"),
  (0.46, "ItÌÍÎÏĨĪĬĮİţťŧΙΪІЇӀ"),
  (0.48, "JªĴͿΐίιϊЈ"),
  (0.50, "ºͺ"),
  (0.52, "rŕŗř"),
  (0.56, "szśŝşšźżžѕӡ"),
  (0.58, "vyýÿŷͱүұ"),
  (0.60, "cxçćĉċčͻͼͽέεζξςсхэєҫӭ"),
  (0.62, "гтѓґғҭӷ"),
  (0.64, "aeàáâãäåèéêëāăąēĕėęěаезуѐёўҙҳӑӓӗәӛӟӯӱӳ"),
  (0.66, "oðòóôõöøōŏőΊβγδθορχόбдоӠӧөӫ"),
  (0.68, "τь"),
  (0.70, "0123456789FLbdgkpqþďđĝğġģķĸĹĻĽĿŁΓΞΣΰλνυϋύЃГвлрҐҒӄӶ"),
  (0.72, "SYZhnuÝñùúûüĥħńņňŋŚŜŞŠũūŭůűųŶŸŹŻŽΖΥΫήηЅЗкђћќҕҘҟҮҰһӞ"),
  (0.74, "TµŢŤŦͷΤκμπσТийнпцчяѝџқңҬҷӈӌӣӥӵ"),
  (0.76, "EPÈÉÊËÞßĒĔĖĘĚĳΕΡάαЀЁЕРъӖ"),
  (0.78, "AVXÀÁÂÃÄÅĀĂĄͰͳΆΑΔΛΧХ"),
  (0.80, "CÇĆĈĊČͲЄСЭҪҵӬ"),
  (0.82, "ЎАУЬҡӐӒӮӰӲ"),
  (0.84, "BRŔŖŘΒВ"),
  (0.86, "DGKwĎĜĞĠĢĶŵΚϏБмҔҲӃ"),
  (0.88, "OQUÐÒÓÔÕÖØÙÚÛÜĐŊŌŎŐŨŪŬŮŰŲΌΘΟΦДЛОЯӘӚӦӨӪ"),
  (0.90, "ΩφЂЌКфҞ"),
  (0.92, "NÑŃŅŇΏΝΨЧҶҺӋӴ"),
  (0.94, "HĤĦĲΈΗΠψЍЏИЙНПФҚӇӢӤ"),
  (0.96, "ͶΎωώЋЦЪҢҥ"),
  (0.98, "æљӕ"),
  (1.00, "ŉжыҗӂӝӹ"),
  (1.02, "œюњҴ"),
  (1.04, "ÆҠӔ"),
  (1.06, "mҧ"),
  (1.08, "шщ"),
  (1.10, "MΜМ"),
  (1.12, "WŴΉ"),
  (1.16, "Ҥ"),
  (1.18, "Œ"),
  (1.20, "ЉЫӸ"),
  (1.26, "ЊШ"),
  (1.28, "Ю"),
  (1.30, "Щ"),
  (1.32, "ЖҖӁӜ"),
  (1.34, "Ҧ"),
]

pub fn letters() -> List<Char> {
  letters_by_width.flat_map(((_, letters)) => letters.char_list())
}

// In ems. Returns none if the text has a character that isn't listed.
pub fn width(text: Str) -> F64? {
  var total = 0.0
  for letter in text.chars {
    total += match letter {
      ' ' => 0.35
      '…' => 1.0
      else => (try letters_by_width.first_where(((_, letters)) => letters.contains("{letter}"))).0
    }
  }

  total
}

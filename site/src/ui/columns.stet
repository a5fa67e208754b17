// How the captions are shared between the two sides of the tableau.
import ../art/layout
import ../rules/evening { Evening }
import ../rules/tableau { Caption }

// Witnesses come first, in the order that they stand in, and the rest even up the columns.
pub fn in_two_columns(shown: Evening) -> (List<Caption>, List<Caption>) {
  // Nobody's caption is left out, or shown twice.
  claim is_permutation(result.0 + result.1, tableau.captions(shown))

  captions = tableau.captions(shown)
    .sorted_by(caption => layout.point_of(shown.staff[Int(caption.who)].place).x)
  witnesses = captions.filter(caption => caption.saw_crown)
  absent = captions.filter(caption => not caption.saw_crown)
  (half, rest) = (witnesses.size.ceil_div(2), absent.size / 2)
  (witnesses[..half] + absent[..rest], witnesses[half..] + absent[rest..])
}

// The two kinds of plate.
pub table Occasion | title: Str {
  birth            | "Birth plate"
  wedding          | "Wedding plate"
}

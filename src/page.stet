// A page that has been set, as rows of fixed-width text. It doesn't know its own number.

pub type Style = plain | bold | italic

pub data Line { text: Text = "", style: Style = :plain }

// A space for a picture, which covers `rows` empty rows from `first_row`.
pub data Frame { first_row: Int, rows: Int, part: Part }

// A picture on a spread runs through the fold, so each page has half of its frame.
pub type Part = whole | left_half | right_half

pub data Page { lines: List<Line> = [], frame: Frame? = none }

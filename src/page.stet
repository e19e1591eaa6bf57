// A page that has been set, as rows of fixed-width text. It doesn't know its own number.

pub type Style = plain | bold | italic

pub data Line { text: Text = "", style: Style = :plain }

pub data Page { lines: List<Line> = [] }

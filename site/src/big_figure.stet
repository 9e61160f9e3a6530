// A headline amount: rounded to three figures, in big round numerals.
import ../../share/money { Usd }

// The numerals are drawn as strokes, since many devices have no rounded typeface. The text is there
// too, for screen readers and for copying.
pub view BigFigure(amount: Usd, ...span) {
  (figure, word) = money.in_words(amount)

  <span class="big-figure" ...>
    <span class="sr-only">{figure}</span>
    <span class="numerals" aria-hidden="true">
      for i, character in figure.bytes key i {
        (width, strokes) = glyph(character)
        <svg viewBox="0 -8 {width} 116"><path d={strokes}/></svg>
      }
    </span>
    if not word.is_empty() { <span class="word">" {word}"</span> }
  </span>
}

// A big figure on a card of its own, with the exact amount under it if they differ.
pub view TodaysFigure(label: Str, amount: Usd) {
  is_rounded = money.rounded(amount) != amount

  <div class="card today">
    <p class="lead">
      {label} if is_rounded { " about" }
    </p>
    <BigFigure amount={amount}/>
    if is_rounded {
      <p class="muted">"To the cent, that's {money.exact(amount)}."</p>
    }
  </div>
}

// Each glyph's width and outline, on a grid where a digit runs from 12 down to 88.
table glyph(character: u8) -> (Int, Literal) {
  '0' => (66, "M33 12C17 12 12 30 12 50S17 88 33 88S54 70 54 50S49 12 33 12Z")
  '1' => (50, "M12 26L33 12V88")
  '2' => (64, "M13 27C15 17 23 12 32 12C43 12 51 19 51 31C51 49 27 64 13 88H53")
  '3' => (64, "M14 22C18 15 25 12 32 12C43 12 50 19 50 29C50 41 41 48 29 48C43 48 52 55 52 67C52 80 43 88 31 88C23 88 16 85 12 78")
  '4' => (69, "M46 88V12L11 67H58")
  '5' => (64, "M49 12H19L15 48C20 44 26 42 32 42C44 42 52 51 52 64C52 79 43 88 31 88C23 88 16 85 12 79")
  '6' => (66, "M48 16C44 13 40 12 36 12C20 12 12 30 12 56C12 78 20 88 33 88C46 88 54 78 54 65C54 52 46 43 34 43C24 43 14 50 12 60")
  '7' => (61, "M10 12H51L24 88")
  '8' => (66, "M33 47C9 47 9 12 33 12S57 47 33 47C5 47 5 88 33 88S61 47 33 47Z")
  '9' => (66, "M18 84C22 87 26 88 30 88C46 88 54 70 54 44C54 22 46 12 33 12C20 12 12 22 12 35C12 48 20 57 32 57C42 57 52 50 54 40")
  '$' => (66, "M50 25C46 18 40 15 33 15C22 15 14 21 14 31C14 53 53 44 53 68C53 79 44 85 32 85C23 85 16 81 12 74M33 2V15M33 85V98")
  '.' => (26, "M13 86V88")
  ',' => (27, "M15 85L11 99")
  _   => (30, "")
}

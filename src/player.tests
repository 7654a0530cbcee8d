// A plain model of what the keys do, from README.md and NOTES.md. It uses neither App nor Attempt.
import ./model
import ./movement { Cell, Mark, Movement }
import ./playing { model_accepts }
import ./puzzle { Puzzle }

pub data Page {
  puzzle: Puzzle,
  // Each table that can be undone to, and then the current one.
  tables: List<Movement>,
  // Every solution that the player has reached, in order.
  solutions: List<Movement> = [],
  stars: Int = 0,
  has_had_hint: Bool = false,
  has_seen_answer: Bool = false,
}

pub fn Page.best(self) -> Movement? { @solutions.sorted_by(each => mark_count(each)).first() }

pub fn Page.guess(self) -> Movement { @tables[@tables.size - 1] }

fn Page.is_at_par(self) -> Bool {
  model_accepts(@puzzle, @guess()) and mark_count(@guess()) <= mark_count(@puzzle.answer)
}

pub fn mark_count(guess: Movement) -> Int { 25 - guess.marks.count(mark => mark is :blank) }

fn Page.enter(edit self, guess: Movement) {
  if guess != @guess() { @tables.push(guess) }
  if model_accepts(@puzzle, guess) {
    @stars = max(@stars, 1)
    @solutions.push(guess)
  }

  if @is_at_par() and not @has_had_hint and not @has_seen_answer { @stars = 2 }
}

fn next_mark(cell: Cell, mark: Mark) -> Mark {
  place = "jjjjj jsssj js.sj jsssj jjjjj".replace(" ", "")[cell]
  match (place, mark) {
    ('j', :blank) => :jump
    ('s', :blank) => :step
    ('s', :step) => :slide
    else => :blank
  }
}

pub data Player {
  seed: Int,
  number: Int,
  pages: Map<Int, Page> = Map(),
  column: Int = 2,
  row: Int = 1,
  picked: Int? = none,
  is_reading_help: Bool = false,
  // The number of the selected puzzle, while the record is open.
  selected: Int? = none,
  is_terminal_small: Bool = false,
}

pub fn Player.new(seed: Int, number: Int) -> Player {
  var player = Player { seed, number }
  player.turn_to(number)
  player
}

pub fn Player.page(self) -> Page { @pages.get(@number) else panic("the page isn't open") }
pub fn Player.cursor(self) -> Cell { @row * 5 + @column }

pub fn Player.focus(self) -> Int {
  page = @page()
  wrong = page.puzzle.examples.find_where(each => {
    model.verdict(each.board, page.guess()) != each.label.name
  })

  @picked else wrong else 0
}

fn Player.turn_to(edit self, number: Int) {
  if not @pages.has(number) {
    @pages[number] = Page { puzzle: Puzzle.generate(@seed, number), tables: [Movement.blank()] }
  }

  (@number, @picked) = (number, none)
}

pub fn Player.restart(edit self) {
  for _, edit page in @pages { page.tables = [page.guess()] }
  self = Player { seed: @seed, number: @number, pages: @pages }
}

pub fn Player.press(edit self, key: Char) {
  if @is_terminal_small { return }
  if @is_reading_help {
    @is_reading_help = false
    return
  }

  if @selected is some(number) {
    @press_on_record(number, key)
    return
  }

  var page = @page()
  guess = page.guess()
  cursor = @cursor()
  match key {
    'h' => @column = max(@column - 1, 0)
    'l' => @column = min(@column + 1, 4)
    'k' => @row = max(@row - 1, 0)
    'j' => @row = min(@row + 1, 4)
    ' ' | '\r' => page.enter(guess.with_mark(cursor, next_mark(cursor, guess.marks[cursor])))
    'x' => page.enter(guess.with_mark(cursor, :blank))
    'c' => page.enter(Movement.blank())
    'u' => if page.tables.size > 1 { _ = page.tables.pop() }
    'b' => if page.best() is some(best) { page.enter(best) }
    'a' => if page.stars > 0 {
      page.has_seen_answer = true
      page.enter(copy page.puzzle.answer)
    }
    't' => if not page.is_at_par() { @take_hint(edit page) }
    '\t' => @picked = (@focus() + 1) % page.puzzle.examples.size
    '1'..='9' => if Int(key) - '0' <= page.puzzle.examples.size { @picked = Int(key) - '1' }
    'r' => @selected = @number
    '?' => @is_reading_help = true
    else => {}
  }

  @pages[@number] = page
  if key == 'n' { @turn_to(@number + 1) }
  if key == 'p' and @number > 1 { @turn_to(@number - 1) }
}

fn Player.listed_numbers(self) -> List<Int> {
  @pages
    .filter_map((number, page) => {
      is_played = mark_count(page.guess()) > 0 or page.stars > 0 or page.has_had_hint
      if is_played or number == @number { number } else { none }
    })
    .sorted()
}

fn Player.press_on_record(edit self, selected: Int, key: Char) {
  match key {
    'k' => @selected = @listed_numbers().filter(number => number < selected).max() else selected
    'j' => @selected = @listed_numbers().filter(number => number > selected).min() else selected
    'r' | '\r' => @selected = none
    else => {}
  }

  if key == '\r' { @turn_to(selected) }
}

pub fn Player.record_rows(self) -> List<Text> {
  @listed_numbers().map(number => {
    page = @pages.get(number) else panic("the page hasn't been seen")
    pointer = if @selected == number { "▸ " } else { "" }
    stars = ["☆☆", "★☆", "★★"][page.stars]
    best = page.best().map(each => "{mark_count(each)}") else "-"
    par = mark_count(page.puzzle.answer)
    hint = if page.has_had_hint { " hint" } else { "" }
    "{pointer}{number} {page.puzzle.lesson.title} {stars} {best} {par}{hint}"
  })
}

fn Player.take_hint(edit self, edit page: Page) {
  answer = copy page.puzzle.answer
  differing =
    List.filled_by(25, cell => cell).filter(cell => page.guess().marks[cell] != answer.marks[cell])
  missing = differing.filter(cell => answer.marks[cell] is not :blank)
  cell = (missing + differing)[0]
  (@column, @row) = (cell % 5, cell / 5)
  page.has_had_hint = true
  page.enter(page.guess().with_mark(cell, answer.marks[cell]))
}

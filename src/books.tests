// The recipe books that several files of tests share. A book for one test stays with that test.
import ./book { Book }
import ./book_file

// A tart is served in a shell, which is baked from its own weight of dough. By default a batch of
// dough makes five of shells, and each of those makes ten tarts. A test sets the figures that
// matter to it. Weights are in grams, and times in days.
pub data Tarts {
  dough_batch: Int = 1000,
  dough_rests: Int = 2,
  dough_keeps: Int = 5,
  shells_batch: Int = 200,
  shells_rest: Int = 0,
  shells_keep: Int = 3,
  shells_inherit: Bool = false,
  freezes: Int = 30,  // This and the next are for both the dough and the shells.
  thaws: Int = 1,
  portion: Int = 20,
  more: Text = "",  // Further lines, which begin in the tart's section.
}

pub fn Tarts.recipes(self) -> Text {
  """
    recipe dough
      batch {@dough_batch} g
      rests {@dough_rests} nights
      keeps {@dough_keeps} days
      freezes {@freezes} days
      thaws {@thaws} nights
    recipe shells
      batch {@shells_batch} g
      rests {@shells_rest} nights
      keeps {@shells_keep} days
      freezes {@freezes} days
      thaws {@thaws} nights
      {@shells_batch} g dough
      {if @shells_inherit { "inherits dates" } else { "" }}
    dessert tart
      {@portion} g shells
      {@more}
    """
}

pub fn Tarts.book(self) -> Book { book_file.parse(@recipes()) }

// The cherries are good for only two days, and the cream that's made from them for no longer.
pub const cherry_recipes = """
  recipe cherries
    batch 500 g
    rests 5 nights
    keeps 7 days
  recipe cream
    batch 500 g
    keeps 3 days
    inherits dates
    100 g cherries
  recipe gateau
    batch 1 kg
    rests overnight
    keeps 4 days
    500 g cream
  dessert slice
    80 g gateau
  """

// Most of these can be frozen. The pastry cream takes longer to thaw than it keeps.
pub const freezer_recipes = """
  pantry butter, cream, flour, hazelnuts, milk

  recipe puff pastry
    batch 1 kg
    rests 2 nights
    keeps 5 days
    freezes 60 days
    thaws overnight
    500 g flour

  recipe sweet dough
    batch 800 g
    rests overnight
    keeps 4 days
    freezes 30 days
    thaws overnight
    380 g flour

  recipe pastry cream
    batch 500 g
    keeps 2 days
    freezes 30 days
    thaws 3 nights
    330 g milk

  recipe praline
    batch 400 g
    keeps 21 days
    240 g hazelnuts

  recipe praline mousse
    batch 400 g
    keeps 3 days
    inherits dates
    freezes 30 days
    thaws overnight
    100 g praline
    300 g cream

  dessert millefeuille
    70 g puff pastry

  dessert tart
    sells 25%
    45 g sweet dough

  dessert mousse cup
    80 g praline mousse
  """

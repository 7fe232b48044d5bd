// Reads recipes.txt. README.md describes its lines.
import unicode
import ./book { Book, Dessert, Freezing, Ingredient, Percent, Recipe }
import ./line { Line, each_line }
import ./mistake { Mistake }
import ./units { Days, Grams }
import ./usual { Usual, Weekday }

type Kind = recipe | dessert

// A heading, and what the lines under it have said so far.
data Section {
  kind: Kind,
  name: Text,
  line_number: Int,
  ingredients: List<Ingredient> = [],
  batch: Grams? = none,
  keeps: Days? = none,
  rests: Days? = none,
  freezes: Days? = none,
  thaws: Days? = none,
  inherits_dates: Bool = false,
  sells: Percent? = none,
}

pub fn parse(text: Str) -> Book {
  var pantry = Set<Text>(), sections = List<Section>(), week = Usual()
  each_line(text, (edit line, line_number) => {
    if line.eat("pantry") {
      pantry.add(line.name())
      while line.eat_symbol(",") { pantry.add(line.name()) }
    } else if line.eat("usual") {
      weekday = read_weekday(edit line)
      week.add(weekday, line.trade())
    } else if line.eat("recipe") {
      sections.push(Section { kind: :recipe, name: line.name(), line_number })
    } else if line.eat("dessert") {
      sections.push(Section { kind: :dessert, name: line.name(), line_number })
    } else {
      edit section = sections.last() else fail Mistake("expected pantry, recipe or dessert")
      section.read(edit line)
    }
  })

  assemble(sections, pantry, week)
}

// Reads the `usual` lines, as if all the others were blank.
pub fn parse_usual(text: Str) -> Usual {
  lines: List<Str> = text.trim_prefix("\u{feff}").lines().map(line => {
    if unicode.name_key(line).words().first() == "usual" { line } else { "" }
  })

  parse(lines.join("\n")).usual
}

fn read_weekday(edit line: Line) -> Weekday {
  for weekday in Weekday.all {
    if line.eat(weekday.name) { return weekday }
  }

  fail Mistake("expected a weekday, as in 'usual tuesday 40 covers'")
}

fn Section.read(edit self, edit line: Line) {
  if line.is_at_number() {
    ingredient = Ingredient { grams: line.grams(), name: line.name() }
    if @ingredients.any(other => other.name == ingredient.name) {
      fail Mistake("{ingredient.name} is listed twice")
    }

    @ingredients.push(ingredient)
  } else if @kind is :dessert {
    if not line.eat("sells") {
      fail Mistake("expected sells, or a weight and an ingredient")
    }

    set_once(edit @sells, read_percent(edit line))
  } else if line.eat("batch") {
    set_once(edit @batch, line.grams())
  } else if line.eat("keeps") {
    set_once(edit @keeps, line.life())
  } else if line.eat("rests") {
    set_once(edit @rests, line.wait())
  } else if line.eat("freezes") {
    set_once(edit @freezes, line.life())
  } else if line.eat("thaws") {
    set_once(edit @thaws, line.wait())
  } else if line.eat("inherits dates") {
    @inherits_dates = true
  } else {
    fail Mistake("expected batch, keeps, rests, freezes, thaws, inherits dates or a weight")
  }
}

fn read_percent(edit line: Line) -> Percent {
  if Percent.of(line.number()) is some(percent) and line.eat_symbol("%") { return percent }
  fail Mistake("expected a share from 0% to 100%")
}

fn set_once<T>(edit setting: T?, take value: T) {
  if setting is not none { fail Mistake("that's already given above") }
  setting = value
}

fn assemble(sections: [Section], pantry: Set<Text>, week: Usual) -> Book {
  // Every ingredient has to be declared, or a misspelled subrecipe would never get made.
  var known = copy pantry
  for section in sections {
    if section.kind is :recipe and not known.add(section.name) {
      fail section.mistake("is already a recipe or in the pantry")
    }
  }

  var recipes = Map<Text, Recipe>(), desserts = Map<Text, Dessert>()
  for section in sections {
    if section.ingredients.first_where(each => not known.has(each.name)) is some(unknown) {
      fail section.mistake("uses '{unknown.name}', which is neither a recipe nor in the pantry")
    }

    match section.kind {
      :recipe => recipes[section.name] = section.recipe()
      :dessert if desserts.has(section.name) => fail section.mistake("is already a dessert")
      :dessert => desserts[section.name] = section.dessert()
    }
  }

  Book(recipes, desserts, week)
}

fn Section.recipe(self) -> Recipe {
  freezing: Freezing? = match (@freezes, @thaws) {
    (none, none) => none
    (some(keeps), some(thaws)) if thaws < keeps => Freezing { keeps, thaws }
    (some(_), some(_)) => fail @mistake("would expire before it has thawed")
    else => fail @mistake("needs both 'freezes' and 'thaws', or neither")
  }

  Recipe {
    name: @name,
    batch: @batch else fail @mistake("needs a line such as 'batch 500 g'"),
    keeps: @keeps else fail @mistake("needs a line such as 'keeps 2 days'"),
    rests: @rests else 0,
    inherits_dates: @inherits_dates,
    freezing,
    ingredients: @ingredients,
  }
}

fn Section.dessert(self) -> Dessert {
  if @ingredients.is_empty() { fail @mistake("has nothing on the plate") }
  Dessert { name: @name, sells: @sells else 0, ingredients: @ingredients }
}

fn Section.mistake(self, complaint: Str) -> Mistake {
  Mistake("line {@line_number}: {@name} {complaint}")
}

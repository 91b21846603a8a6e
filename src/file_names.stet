// What's saved is named for its recipe, so that one puzzle never replaces another, and one with the
// usual names never replaces one with new names.
import ./classes { Class }
import ./naming { Names }
import ./puzzle { Recipe }

pub fn sheet(recipe: Recipe, names: Names) -> Text { "{stem(recipe)}{ending(names)}.svg" }

pub fn key(recipe: Recipe, names: Names) -> Text { "{stem(recipe)}{ending(names)}-key.svg" }

pub fn class_folder(class: Class, names: Names) -> Text {
  "{stem(classes.first_recipe(class))}-class{class.size}{ending(names)}"
}

// These go in a class's folder.
pub const sheets = "sheets.html"
pub const answers = "answers.html"
pub const keys = "keys.html"

fn stem(recipe: Recipe) -> Text {
  "{recipe.kind.name}-{recipe.level.name}-{recipe.couples}-seed{recipe.seed}"
}

fn ending(names: Names) -> Text {
  if names.has_new_one() { "-renamed" } else { "" }
}

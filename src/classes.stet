// What a class is given. class_set.stet chooses it.
import ./puzzle { Puzzle, Recipe }

// One student's puzzle, with the number on its sheet and the recipe that makes it.
pub data Assignment { number: Int, recipe: Recipe, made: Puzzle }

// The assignments, in the order of their numbers.
pub type Class = List<Assignment> where not it.is_empty()

// The recipe that the class was made from.
pub fn first_recipe(class: Class) -> Recipe { class[0].recipe }

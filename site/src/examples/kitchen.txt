# Not every library is software.

try Wheat, Water, Milk, Tomato -> Pizza
try Beans, Water, Milk -> Cappuccino
try Wheat, Water, Milk -> Croissant
try Wheat, Milk -> Cake

# The dairy
type Fat  # Anything to fry or bake with.
type Butter extends Fat
type Oil extends Fat
type Mozzarella extends Cheese
type Cheddar extends Cheese

Milk.skim() -> Cream
Milk.steam() -> Foam
Milk.curdle() -> Curds
churn(cream: Cream) -> Butter
press(olives: Olives) -> Oil
Curds.stretch(hot: Water) -> Mozzarella
Curds.age() -> Cheddar  # Come back in a year.

# The bakery
type Bread  # Any loaf or roll.
type Croissant extends Bread  # Oil won't do. It has to be butter.

mill(grain: Wheat) -> Flour
ferment(flour: Flour, water: Water) -> Starter  # Feed it every day for a week.
Starter.knead(flour: Flour, salt?: Salt) -> Dough
Dough.bake() -> Bread
Dough.laminate(butter: Butter) -> Pastry  # Fold and chill, three times over.
Pastry.roll_up() -> Croissant
Dough.top(sauce: Sauce, cheese: Cheese) -> Pizza
Bread.toast() -> Toast
Bread.fill(cheese: Cheese) -> Sandwich
whisk(eggs: Eggs, sugar: Sugar, flour: Flour, fat: Fat) -> Batter
Batter.bake() -> Cake

# The pantry
type Espresso extends Coffee
type Cappuccino extends Coffee

simmer(tomato: Tomato) -> Sauce
refine(cane: Cane) -> Sugar
boil_down(beets: Beets) -> Sugar
Hen.wait() -> Eggs
Beans.grind() -> Grounds
Grounds.steep(water: Water) -> Coffee
Grounds.pull_shot(water: Water) -> Espresso
Espresso.pour(foam: Foam) -> Cappuccino

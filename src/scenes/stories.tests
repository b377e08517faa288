// Languages that have been read and argued over, whose scores were worked out by hand.
import server/scenarios { TestClient }
import ../account { joined }
import ./steps {
  give_reading, inventor_of, inventor_of_arithmetic, leftward, posted, posted_and_read, proposed,
  rightward,
}

// ## The debate

// Three tables for the operators of `inventor_of_arithmetic`.
pub const school = "right ^; left *; left + -"
pub const smalltalk = "left + - * ^"
pub const apl = "right + - * ^"

pub data Debate {
  inventor: TestClient,
  ann: TestClient,
  bo: TestClient,
  power: Text,
  school_id: Text,
}

// Ann has read everything, Bo hasn't read the power, and the inventor has read nothing.
//
//                 leftward     rightward     School    Smalltalk    APL
//     a + b * c   bo           ann cy di     1         3            1
//     a - b - c   ann bo cy    di            1         1            3
//     a ^ b ^ c   ann di       cy            2         1            2
pub fn debate() -> Debate {
  inventor = inventor_of_arithmetic()
  (ann, bo, cy, di) = (joined("ann"), joined("bo"), joined("cy"), joined("di"))
  _ = posted_and_read(inventor, "a + b * c", [copy bo], [copy ann, copy cy, copy di])
  _ = posted_and_read(inventor, "a - b - c", [copy ann, copy bo, copy cy], [copy di])
  power = posted_and_read(inventor, "a ^ b ^ c", [copy ann, copy di], [copy cy])
  _ = (proposed(cy, "APL", apl), proposed(bo, "Smalltalk", smalltalk))
  school_id = proposed(ann, "School", school)
  Debate { inventor, ann, bo, power, school_id }
}

// ## The School scene

// School, for a language that has only + and *.
pub const small_school = "left *; left +"

pub data SchoolScene {
  inventor: TestClient,
  ann: TestClient,
  bo: TestClient,
  cy: TestClient,
  sum: Text,
  school_id: Text,
}

// Three people read `a + b * c`, and then Ann saves School.
pub fn school_is_saved() -> SchoolScene {
  (inventor, ann, bo, cy) = (inventor_of("+ *"), joined("ann"), joined("bo"), joined("cy"))
  sum = posted(inventor, "a + b * c")
  for reader in [copy ann, copy bo] { give_reading(reader, sum, rightward) }
  give_reading(cy, sum, leftward)
  school_id = proposed(ann, "School", small_school)
  SchoolScene { inventor, ann, bo, cy, sum, school_id }
}

// Returns Di.
pub fn SchoolScene.two_more_read(self) -> TestClient {
  di = joined("di")
  give_reading(di, @sum, leftward)
  give_reading(joined("ed"), @sum, rightward)
  di
}

// After those two, Ann and Bo read an expression that was posted later.
pub fn school_is_tested() -> SchoolScene {
  scene = school_is_saved()
  _ = scene.two_more_read()
  product = posted(scene.inventor, "x * y + z")
  give_reading(scene.ann, product, leftward)
  give_reading(scene.bo, product, rightward)
  scene
}

// ## The circle

pub data Circle { inventor: TestClient, ann: TestClient, cy: TestClient, di: TestClient }

// Most readers put * above +, and + above ^. Ann and Bo close the circle if they read `a * b ^ c`
// rightward. Cy and Di haven't read that one.
pub fn circle(is_closed: Bool = true) -> Circle {
  inventor = inventor_of("+ * ^")
  people = ["ann", "bo", "cy", "di"].map(name => joined(name))
  _ = posted_and_read(inventor, "a + b * c", [], people[..3])
  (lefts, rights) = if is_closed { (people[..0], people[..2]) } else { (people[..2], people[..0]) }
  _ = posted_and_read(inventor, "a * b ^ c", lefts, rights)
  _ = posted_and_read(inventor, "a + b ^ c", people, [])
  Circle { inventor, ann: people[0], cy: people[2], di: people[3] }
}

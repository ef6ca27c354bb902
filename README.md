# From This Type to That

This page helps you find your way in a library that you don't know yet. You paste its function
signatures, and say what you have and what you need. The page finds the calls that lead from one to
the other, or tells you which inputs are missing. It runs in your browser and keeps your work there.
Three made-up libraries come with it, so you can try it before you paste anything.

## Starting it

The page is written in Stet, whose pages are experimental, and it has only been tried in Chromium.
You need Stet and Node 22.15 or later. Run this in the project's folder, and then open
<http://127.0.0.1:8080>.

    stet run --watch

To publish the page, run `stet release`, which writes the site to site/dist. **The built site won't
open from a file,** so put that folder on a static host. Any folder there will do.

## An example

Say that you have a file's name and need a thumbnail. Press **Paste your own**, paste this listing,
and press **Use these signatures**.

    type Bitmap extends Image
    open(name: FileName) -> File
    decode(File) -> Bitmap
    Image.shrink(to: Size) -> Thumbnail

Type `FileName` under "I have" and press Enter. Then type `Thumbnail` under "and need" and press
Enter. The page says that Thumbnail is out of reach, because a Size is missing for `Image.shrink`.
Press **Supply**, and it suggests three calls. Press **As code** to copy them.

    # Given file_name: FileName
    # Given size: Size
    file = open(file_name)
    bitmap = decode(file)
    thumbnail = bitmap.shrink(size)

The things that you have are in your *tray*. When you *follow* a call, its result goes there too,
and you can follow a suggestion a call at a time or all at once. Types can't tell which function you
meant, so you can *avoid* one to get a way without it. Click any type to see what makes it and what
accepts it. The pencil beside a starting thing lets you give it the name that your program uses.

## What you can rely on

Once the page has read a listing, these things are **proved** for every library and tray:

- Every argument in a suggestion is something that you have, or the result of an earlier call.
- A subtype may stand in for its parent, but never the reverse.
- A goal is called out of reach only if no allowed calls reach it. Each set of missing inputs is
  then enough to reach it, and has nothing needless.
- A suggestion makes the goal from your first starting thing that can lead there, and doesn't call a
  function that you avoid.

How a listing is read is **only tested.** So are your clicks and typing, all that the page draws,
saving and Undo, and that a suggestion is short. The exact rules below say more.

## Known limits

- **Some lines are misread with no warning.** `List<Item>.first() -> Item` isn't generic, so write
  `first<Item>`. `Box.get() -> T` and `print(T) -> Page` share one plain type called T. A parameter
  that's `cls`, `void` or `…` is taken for a type. A full-width comma is a letter, so `图像，尺寸` is
  one type.
- **Some common lines are skipped, with a reason that doesn't help.** Write `async static` for
  `static async`, `static List.of<T>(T)` for `static List<T>.of(T)`, and `Image.resize(&self)` for
  `Image::resize(&self)`. No line can have Rust's `Result<(), Error>`. A question is skipped with
  "No other line mentions User" even if a line has `Repository<User>`.
- **Two things of one type become one.** From two Accounts and an Amount, you get
  `transfer(account, account, amount)`, with no warning.
- **Avoiding a function doesn't bring back a built-in step that it displaced.** If you avoid
  `Optional<User>.or_guest`, you aren't offered `unwrap`.
- **You can lose a listing, so keep your own copy.** One that you've replaced is gone after a
  reload. Damage to one library's saved work starts all four afresh, and the old text is only
  offered as JSON. Work that the browser couldn't save goes with its tab, and you aren't asked
  before you leave.
- **A large library is slow.** Typing a line in the editor took 3 s with 2,000 functions, and 10 s
  with 10,000. The entry of a type that all others extend took 3 s to open with 10,000 functions,
  and 21 s with 40,000. Generic functions and wrappers make both worse.
- **A few generic lines can freeze the editor,** since there's no limit on uses or generic parents.
  Two lines that reorder the nine variables of one type gave 362,880 types, and took 15 s. A `type`
  line can do that even if it ends up skipped as a circle.
- **Browsing has rough edges.** `/` does nothing after a click in the index, and a search can open
  scrolled to the end of its results. A reload or a bookmark opens the library that was chosen last
  in any tab.

# The exact rules

A rule is only tested unless it's in a list that's headed **Proved.** Those name the files with the
claims, which are in site/src/rules unless a folder is given. Three gaps apply to all the proofs:

- They start from the library as the page has read it, where each use of a generic function counts
  as a function. So a way that takes a skipped or misread line isn't found.
- How your clicks and typing reach the rules (site/src/actions.stet and session.stet), and all that
  the page draws, is only tested.
- They're about answers that are returned. A search can't run out of stack, or panic outside the
  eight functions that outlook.stet lists. That it doesn't panic in those, and that it ends, is only
  tested.

## The notation

    open(name: FileName) -> File     # A comment becomes a note in the reference.
    Image.resize(Size) -> Image      # A method, which needs an Image too.
    new Canvas(Size)                 # A constructor.
    static Font.system() -> Font     # Needs no Font. Nor does Font::system or fonts.system.
    save(Image, quality?: Quality)   # An optional parameter, and no result.
    type File extends Reader, Writer
    try FileName, Size -> Image      # A question to offer above the map.

**Lines.** Each goes on one line. Words such as `def`, `fn` and `function` are ignored, and `:` will
do for `->`. Any kind of space is a plain one, and characters that can't be seen are ignored. A line
that can't be read is reported and skipped. So is a function that differs from an earlier one only
in its optional parameters, in `static` or in its variables' names. The editor counts a generic
function once, and leaves the built-in ones out. In it, Tab indents and Escape leaves the field.

**Types.** A type needs a `type` line only to give it parents or a note. A name is *declared* if an
accepted `type` line, anywhere in the listing, has it as the type or a parent. A type is *written*
if an accepted function or `type` line has it with no variable, even inside brackets. `Self` isn't a
type, so write the name.

**Receivers.** The name before a function's last dot is the receiver's type, unless the line says
`static`. One with a small first letter and no brackets is that only if the whole of it is a written
type, or the line lists `self` or `this`, as any method may. Otherwise it's a module. So
`os.path.join` is a module's function beside a type `path`, as is `list.of` beside `list[Row]`. A
module can't be told from a type of the same name, so `datetime.now() -> datetime` has to say
`static`. A line such as `os.show(self: Image)` gives its receiver two types, and is skipped.

**Optional parameters** come last, and calls leave them out. One with a default, as in
`sep: Text = ")"`, is optional too. Inside its single or double quotes, brackets, `#` and `//` are
plain text. So is a backslash, which doesn't escape a quote. A line with a quote that's never closed
is skipped, but a comment may have any quotes.

**No result.** A result of `void`, `None` or `()` is no result, even if the listing has such a type.
So is `Unit`, unless it's declared. A function with no result is marked when it's possible, but
can't be followed.

**Optionals.** `Image?`, `Image | None`, `Image | null` and `Image | undefined` mean
`Optional<Image>`. As a parameter's whole type they mean Image, and so does `Optional[Image]` in
square brackets. A parameter that's written `Optional<Image>`, or a receiver that's written
`Image?`, needs the wrapper. Anywhere else, `Optional[Image]` is a type of its own. A line with any
other union is skipped, even `None | Image` or `Image | null | undefined`.

**`async`** puts a function's result in a Future, as in `Future<Response>`, unless it has none or
that's written as a Promise or a Future. Those go by the exact name, so an `asyncio.Future[Row]`, or
a variable that stands for a Promise, is wrapped. The Future counts as written, but a line's
variables and uses go by its result without it. So the B of `async f(A) -> B` is a plain type.

## Subtypes

**Proved**

- A subtype may stand in for its parent, and two different types never stand in for each other
  (hierarchy.stet). A type stands in for its declared parents, and for others only by way of those
  (library.stet).
- An `extends` line with no variables lets the child and its subtypes stand in for the parents and
  their ancestors, and allows nothing else. It's refused just when it would make a type its own
  ancestor, and then adds no type or parent (site/src/notation/assembly.stet).
- Adding a generic function, such as `await`, never lets one type stand in for another
  (library.stet).

## Generic types

    List<T>.first() -> T                        # T is a variable.
    def last[Item](items: list[Item]) -> Item   # So is Item.
    type Stack<T> extends List<T>               # Every such Stack has its List as a parent.

**Variables.** A name is a variable on its line if it's listed after the function's name. So is a
single capital letter, in any alphabet, that's inside a type's brackets or before `[]` and isn't
declared. That includes the A of an `A?` that means `Optional<A>`. A generic function has to have
each variable in something that it needs, and has to need or return one type with all of them inside
brackets. Optional parameters count for neither. A line is skipped if it falls short of that, has
bounds, has a variable that only an optional parameter has, or has one as part of a name, as in
`T::Item` or `T<Image>`.

**Uses.** A use is a generic function with its variables filled in, and is followed, suggested and
saved like any function. A function that needs a type with all its variables in brackets has a use
for each matching type that's written or *brought in*. If only its result is such a type, it has a
use for each matching written type. A use brings in the types of its parameters and its result, but
not those inside their brackets. Generic parents and built-in steps bring in what they give. Where
two lines give the same use, one without variables wins, and otherwise the earlier.

**Parents.** A parent's variables have to be among the child's, and inside brackets. `List<Bitmap>`
isn't a `List<Image>` unless a line says so. A generic line that would make a circle is skipped even
if no type matches it. Its note goes to each type that has none of its own.

**Built-in steps.** `await` takes a Promise or a Future, and `unwrap` takes an Optional, an Option
or a Result. They go by the exact name, so `io::Result<File>` needs a line of its own. Each opens
every such wrapper that's written or brought in, unless a function of the listing needs just that
wrapper and gives the same result. It gives the first type in the angle or square brackets, which
needn't be written but can't be `void` or `None`. So `Query<T>.all() -> Promise<List<T>>` leads on
to a `List<User>`, and a `Result<Image, void>` can be unwrapped.

**Proved**

- Each use of a listing's generic function has just one type for each variable, and its needs and
  its result are all filled in from that same choice (expansion.stet, generic.stet).
- **That type is a written one,** and is never `void` or `None` (expansion.stet).

Finding the written types and the filling in itself are only tested, and so is the same limit on a
generic parent's variables. The limit means that `Query<T>.pages() -> Feed<List<T>>` turns a
`Query<User>` into a `Feed<List<User>>`, but `Feed<T>.next() -> T` can't be called on that unless
some line has `List<User>`. A line `type List<User>` is enough.

## Browsing

Green types are in your tray, violet ones are within reach, and orange ones are out of reach. The
index shows a type under its first parent, and its entry lists them all. A generic line's types that
have no variable are in the index even if it has no use. An entry and "Possible now" list and count
uses, but a search shows each generic function once, as it's written. `/` goes to the search.

Under "I have" and "and need", Enter chooses the first option. A type that you already have isn't an
option under "I have", even if you type it exactly.

**Proved**

- A type's entry lists each function that makes it once, and each that accepts it once, with those
  that it inherits, and no others. A function's heading is a type that it returns or takes, and no
  heading is empty or repeated (lookup.stet). The order of the headings is only tested, and so is
  which one a function goes under if several would do.
- A function is said to need just those of its types that your tray lacks (tray.stet), and adding
  one to a library adds just the types that it mentions (library.stet).
- A type that you've typed exactly, but for spaces around it, is first among a field's options, and
  the others are in the order of a search (lookup.stet). That order is only tested.

## Your tray

The starting tray has at most one thing of each type, and passing a thing doesn't use it up. A
function that you follow gets the newest things that fit, unless it's a suggested call whose
arguments you have. If several things would do, the tray lets you choose. An edit that leaves no
tray, goal or avoided function starts at the listing's first question.

**Proved**

- Every argument, in a suggestion or in a call that you follow by hand, is a starting thing or comes
  from an earlier call. It has its parameter's type or a subtype of it (tray.stet).
- Following a suggested function, once you have its arguments, makes the call that's shown. Choosing
  another argument changes only that argument (tray.stet).
- A removal or an edit takes out just what it has to, and adds nothing. The starting things that the
  library knows stay, once each and in order. A call stays, in its order and with the arguments that
  it had, unless it's removed, its signature is gone, or its arguments are gone or no longer fit
  (trail.stet). How a signature is spelled is only tested.
- An edit keeps the goal and the avoided functions that the listing still has. Trying a question or
  following a suggestion never changes the listing (site/src/workspace.stet).

## Suggestions

A suggestion is short, but isn't always the shortest. Each input takes its own cheapest way, a
result that's used twice is counted once, and every result that it adds is used.

A result is *made from* a thing if that thing, or something made from it, is an argument or the
receiver of its call. Calls that you've already followed count.

**Proved**

- A suggestion adds only calls to your tray, and then has the goal. A goal that's in your tray is
  reached, unless what's suggested is the rest of the calls that you were following (outlook.stet).
- If allowed calls can make the goal from something under "I have", the last result is made from the
  first such thing, even if another way is shorter (route.stet). That goes for the rest of a
  suggestion that you're following (outlook.stet). It also goes for the way with missing inputs,
  which count as coming last, unless the goal itself is what's missing (gaps.stet).
- The things that count as unused, as in "Doesn't use key, size.", are just the starting things that
  the last result isn't made from, in order (tray.stet).

Types can't tell which of your things matter most, or what they're for. Only that one thing is sure
to be used, and any use of it counts. With Size before FileName, you may get a blank picture of your
size, so list what matters most first. And a blank picture that's the size of your file is made from
your file too, so avoid a function that you didn't mean.

## Following a suggestion

You're following a suggestion once you've pressed "Follow the next call", and it then runs to its
end. That outlasts a reload, Undo, and making its next call by hand. While it's set aside, or while
an edit gives an earlier starting thing a way to the goal, the page answers afresh. Following
another suggestion forgets it. Once it's forgotten, only Undo brings it back.

**Proved** (site/src/workspace.stet, trail.stet)

- The calls that are left are remembered. They're set aside just while the tray, the goal or what's
  avoided differs from what it was, in whatever order the functions were avoided.
- They're forgotten when a question is tried.
- They outlast an edit, even while they're set aside, just when the listing still has their goal and
  starting things, and each of them can still be made. So a function that you avoid may go, and so
  may a call in your tray that they don't use. That they're the same calls afterward is only tested.

## Avoiding a function

A function stays avoided if an edit makes it a use, but the other uses don't join it. `await` and
`unwrap` stay avoided through any edit. Renaming a variable keeps what you avoid, along with your
tray and your suggestion.

**Proved**

- No further call to a function that you avoid is in a fresh suggestion, in the rest of one that
  you're following, or in the way with missing inputs (outlook.stet, gaps.stet).
- Avoiding a use avoids every use of its generic function, now and after edits, and nothing is
  avoided that isn't on your list (avoidance.stet). It's only tested that "Avoid" puts the right
  function on that list, that it's shown there once, and which generic function a use belongs to.

## Missing inputs

The inputs that are named are root causes where there are any: the `Credentials` that nothing makes,
and not the `Session` that they'd make. An avoided function makes nothing, and nor do `await` and
`unwrap`. A function that makes a wrapper makes what's in it, unless it needs that already, bare or
wrapped. Types that can only be made from each other have no root, so then any type from there to
the goal may be named.

The goal itself is named only when nothing else would help, or when it could only come from opening
a missing wrapper. No two sets of inputs are the same. An input is said to be for the first of the
listing's own functions that takes it.

**Proved**

- A goal is called out of reach just when no sequence of the functions that you allow reaches it
  (reach.stet, outlook.stet).
- One to three sets of inputs are then named. The functions that you allow can't make any of those
  inputs from your tray, though one that you avoid might. Each set is enough to reach the goal, and
  none of its inputs could be left out (gaps.stet).
- No input is there only to be awaited or unwrapped. Each is the goal, or is passed to one of the
  listing's own functions in the way that's drawn (gaps.stet, wrappers.stet).

## Names in the code

The code is in no real language. The page names each thing after its type, and you can name a
starting thing yourself, for the whole page. Your name has 1 to 40 ASCII letters, digits and
underscores, and doesn't begin with a digit. Spaces around it are dropped, and a blank brings back
the page's own. Anything else is refused with a reason. Names are case-sensitive, each library saves
its own, and naming is one step of Undo.

A name that can't be used gets a number, as in `class_2`, even if that takes it past 40 characters.
The *reserved words* are just those that Python 3 or JavaScript in strict mode always reserves, with
`arguments` and `eval`. A name would *hide* a function if it's that function's name, or the module
or class that its call begins with. A generic function with no use is never called, so no name hides
it. An edit can start or end a clash, since what's remembered is the name that you typed.

**Proved**

- No two things get the same name, none gets one from the list of reserved words or hides a
  function, and a thing has the same name in the suggestion as in your tray (script.stet). It's only
  tested that the list is complete, which names would hide a function, and that a call is written
  with its own arguments' names.
- A starting thing has the name that you gave it, unless that's a reserved word or would hide a
  function. In just those cases, the tray has a reason to give you. Your name never turns up on
  another thing or on a result, so if you call your FileName `file`, a File is `file_2`
  (script.stet). It's only tested that the name you type is the one that's kept, and how the reasons
  are worded.
- A name is refused just when it has the wrong form or you've given it to another thing, and then
  nothing changes (names.stet). Which spaces are dropped is only tested.
- Naming changes nothing that's saved but the names, so it can't set a suggestion aside. A name
  outlasts a removal or an edit just when its thing does, and trying a question forgets them all
  (site/src/workspace.stet).

## Saving and Undo

**Tabs** share their work. One that has missed another's change catches up instead of saving over
it, and the editor asks before it replaces a listing that has changed since it opened. If the
browser can't save, the page says so and goes on.

**Undo** is Ctrl+Z or ⌘Z. Each library has its own Undo and Redo, of up to 200 steps. They last
until you reload, or another tab changes that library. They never change or switch to another
library, and never erase what another tab has saved.

**Damaged work.** The page says "Your saved work couldn't be read.", and opens at the library that
you chose last. It lets you copy the old text, at each visit until you dismiss that. The browser
then keeps the text under "workspaces.old". If it has no room for the text twice, new work can't be
saved until you dismiss the notice and reload.

**Older work** may have been saved when a line was read differently, as when `T` was just a name or
`async` gave no Future. It opens with its listing whole, and without what an edit of that line would
take out. So a function that you avoided is allowed again if its signature now reads differently. If
the tray lost nothing, your next edit can still bring back such a function, or a goal that has gone.

**Proved**

- A tray that's recorded for saving and then rebuilt is unchanged (trail.stet). What that relies on
  is only tested: that no signature is repeated, and that the starting things come first and are of
  different, known types.

# Working on the code

    stet prove    # proves the claims
    stet test     # runs the tests, some of them in Chromium

| In site/src | What it has |
|-|-|
| notation/ | Reading a listing, which begins in listing.stet |
| rules/ | The logic and most of the claims, with no vars or views |
| workspace.stet | What's saved for one library, and how that's fitted to another listing |
| session.stet | The open library, and all that's worked out from its workspace |
| actions.stet | Every change that you can make to a workspace |
| history.stet, saving.stet, damage.stet | Undo, saving across tabs, and work that can't be read |
| views/ | The drawing |

Variables are filled in as a listing is read (rules/expansion.stet), so the search only ever sees
plain functions.

A file's tests are beside it. Those of a subject that spans several files are named for it, as in
older_work.tests, and the page's tests share page_helpers.tests. On generated libraries, the search
and the missing inputs are compared with calling every function, and uses, generic parents and the
built-in steps with trying every written type for every variable. Undo in two tabs is compared with
plain stacks, and generated code is read back.

The page uses Stet's look, icons, combobox, dialog, toasts, tooltips, shortcuts, uploads, tree_view,
code_view, zoomable and undo. It leaves out data_table, since a signature reads as one line and not
as columns, and panes, since the parts have to stack and scroll as one page on a phone. The notice
of damaged work isn't a toast, since a toast goes as soon as its button is pressed.

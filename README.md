# From This Type to That

A reference for a library that you don't know yet. Paste its signatures, say what you have and what
you need, and the page draws the calls that lead from one to the other. It runs in the browser, and
keeps your work there. Three made-up libraries come with it.

- **Browse.** Click a type to see what makes it and what accepts it, including what it inherits.
  Green types are in your tray, violet ones are within reach, and orange ones are out of reach.
- **Follow** a function to add its result to your tray. If several things would do as an argument,
  the tray lets you choose. Removing a thing removes what was made from it.
- **Take the suggestion** a call at a time or all at once, or copy it as code. Types can't tell
  which function you meant, so **avoid** one to get a way without it.
- **If there's no way,** you get up to three sets of missing inputs, any one of which would do.

`/` goes to the search, and Ctrl+Z or ⌘Z undoes.

It's written in Stet, whose pages are experimental, and it has only been tried in Chromium.

    stet run --watch    # serves it on port 8080
    stet prove          # proves the claims
    stet test           # needs Node 22.15 or later, and Chromium
    stet release        # writes the site to site/dist

## The notation

    open(name: FileName) -> File     # A comment becomes a note in the reference.
    Image.resize(Size) -> Image      # A method, which needs an Image too.
    new Canvas(Size)                 # A constructor.
    static Font.system() -> Font     # Needs no Font. Nor does Font::system or fonts.system.
    save(Image, quality?: Quality)   # An optional parameter, and no result.
    type File extends Reader, Writer
    try FileName, Size -> Image      # A question to offer above the map.

Each goes on one line. A type needs declaring only to give it parents or a note. Words such as `def`,
`fn` and `function` are ignored, and `:` will do for `->`. A line that can't be read, or that would
make a type its own ancestor, is reported and skipped.

## The rules, and what's proved

These are proved for every library and tray. The proofs are about answers that are returned: that a
search ends, and without a panic, is only tested. The files are in site/src/rules.

1. **Every argument in a suggested sequence is in the starting tray or comes from an earlier call.**
   Each has its parameter's type or a subtype of it, and the same holds for the calls that you follow
   by hand (tray.stet). A suggestion adds only calls to your tray, and then has the goal
   (outlook.stet).
2. **A subtype may stand in for its parent, never the reverse.** Linking a child to a parent lets the
   child and its subtypes stand in for the parent and its ancestors, and allows nothing else. Two
   different types never stand in for each other (hierarchy.stet). That an `extends` line makes the
   right link is only tested.
3. **An unreachable goal is reported with inputs that are missing.** A goal is called out of reach
   only if no sequence of the functions that you allow reaches it (reach.stet). At least one set of
   inputs is then named. None of those inputs can be made from your tray, and each set is enough to
   reach the goal (gaps.stet). That a set has nothing needless in it, and that it names the goal
   itself only when nothing else would help, is only tested.

The rest is only tested: reading the notation, the reference's lists as they're drawn, the map, the
written code, avoiding a function, removing, undo and saving. The search is also compared with
calling every function, on generated libraries.

## Where the brief is silent

- A suggestion is short, but isn't always the shortest. Each input takes its own cheapest way, and a
  result that's used twice is counted once.
- Passing a thing doesn't use it up, and the starting tray has at most one thing of each type.
- `List<Image>` is just a name. There are no type variables, and `List<Bitmap>` isn't a subtype of it
  unless a line says so.
- Optional parameters come last, and calls leave them out. A function that returns nothing is marked
  when it's possible, but can't be followed.
- The missing inputs are root causes where there are any: the `Credentials` that nothing makes, and
  not the `Session` that they'd make.
- The index shows a type under its first parent. Its entry lists them all.

## The code

In site/src, notation/ reads a listing and rules/ has the logic, with no vars or views.
session.stet has the state and every change to it, and views/ draws it.

The page uses Stet's look, icons, combobox, dialog, toasts, tooltips, shortcuts, uploads, tree_view,
code_view, zoomable and undo. It leaves out data_table, since a signature reads as one line and not
as columns, and panes, since the parts have to stack and scroll as one page on a phone.

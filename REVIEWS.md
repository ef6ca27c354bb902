# Reviews

## 2027-01-08, at 37a67cb

No wrong suggestion, lost work or panic was found. There are two small bugs, both in what the editor
says about a line that it skips.

### What was tried

All of it was in Chromium.

- About 5,800 random steps on 129 generated libraries with subtypes: following, avoiding, supplying,
  removing, naming, choosing arguments, editing, Undo and reloads. After each, the page was compared
  with a separate model of arguments, reach, missing inputs, the first thing used and names. They
  always agreed. Those libraries had no generic types.
- By hand: some 40 listings with generic types, wrappers, odd names and quotes, and lines pasted from
  real code. Also the ticket's cases 1, 2, 5 and 6, refused and clashing names, and Ctrl+Z in dialogs.
- Replacing a listing and getting it back, work saved without names, damaged work, and two tabs with
  full storage or a 5.5 MB listing. Neither tab erased the other's work.
- Listings of up to 40,000 functions, and scrolling through an entire list of 1,500.

### Bugs

1. **A question is skipped with a reason that's false.**

       connect(Url) -> Repository<User>
       try Url -> User

   The editor says "Line 2: No other line mentions User." Line 1 does, and README.md counts a type
   inside brackets as written. The right answer is that User is out of reach, or else a true reason
   for skipping the line. As it is, the reader is sent looking for a misspelling that isn't there.
2. **The advice for a method written with `::` is itself refused.** For
   `Image::resize(&self, Size) -> Image`, the editor says "Say whose method this is, as in
   Image.Image::resize(…)." Written that way, it's skipped again, and the advice becomes
   `Image.Image.Image::resize(…)`. It should be `Image.resize(…)`, which is accepted.

### For the owner to decide

These follow README.md, but could hurt a user. The likeliest come first.

1. **A wrapper that nothing makes hides the input that's really missing.**

       def resize(image: Image, size: Size) -> Thumbnail
       def render(doc: Doc, size: Optional[Size] = None) -> Page
       try Image -> Thumbnail

   The only answer is "Missing Optional[Size] for unwrap", and Supply leads to
   `unwrap(optional_size)`. Size is never named, though the second line has nothing to do with the
   question. Should a built-in step count as making a Size here?
2. **A parameter written `Optional[Image]` doesn't take an Image,** though `Image | None` does. Nor
   does it take the result of `-> Image | None`. With `load(Path) -> Image | None` and
   `show(image: Optional[Image]) -> Window`, a Window is out of reach from a Path.
3. **Three kinds of line are accepted with no warning, and give code that wouldn't work.**
   - `str.encode() -> bytes` is a module's function, so it's suggested with no string.
   - `async def fetch(url: Url) -> Response` is called with no `await`.
   - `Box.get() -> T` and `print(T) -> Page` share one plain type called T, so they're chained.
4. **Two things of one type become one.** With `transfer(from: Account, to: Account, Amount) ->
   Receipt`, the question `try Account, Account, Amount -> Receipt` gives
   `transfer(account, account, amount)`, with no warning.
5. **Avoiding a function doesn't bring back the built-in step that it displaced.** With
   `find(Id) -> User?` and `Optional<User>.or_guest() -> User`, avoid `or_guest`. User is then out of
   reach, and `unwrap` isn't offered.
6. **A listing can be lost.** One that's replaced is gone after a reload. Damage to one library's
   saved work starts all four afresh, and the old text is only offered as JSON.
7. **A root type's entry freezes the page in a large library.** Where every type extends Object, its
   entry took 3 s to open with 10,000 functions, and 21 s with 40,000. With 12,000 functions and
   generic wrappers it took 36 s. An ordinary entry took under a second in the first two.
8. **A few generic lines can freeze the editor.** Two that swap and rotate the nine variables of one
   type gave 362,880 types, and took 15 s. A builder with 12 variables took only 2 s.

## 2027-01-08, at 27856d7

This one looked where the review above didn't. No wrong suggestion, lost work or panic was found.
There are three small bugs, all in finding or choosing a type. The code hasn't changed, so the
findings above still stand.

### What was tried

All of it was in Chromium, on the site that `stet release` writes, served from a subfolder.

- About 2,300 random steps on 78 generated libraries with generic functions, generic parents and
  wrappers: following, avoiding, adding things, changing the goal, editing and reloads. After each,
  the page was compared with a separate model of skipped lines, uses, reach, arguments and missing
  inputs. They always agreed.
- The keyboard in the index, the search, "I have", "and need" and the editor. Back and Forward, links
  to types with odd names, every example's questions, Undo of a choice of argument, and "Copy code"
  for 400 calls.
- Files with CRLF, a byte order mark, UTF-16 or NULs, the same file twice, and a browser that refuses
  all storage.
- Screens from 320 to 1,400 pixels wide with long Java names, dark mode, an entry with 900 functions
  under three headings, and typing in listings of 2,000 and 10,000 functions.

### Bugs

1. **Typing a type's exact name and pressing Enter can choose another type.**

       String.length() -> Count
       parse(text: string) -> Config

   Type `string` under "I have" and press Enter, then ask for a Config. The answer should be
   `parse(string)`, since that type was typed exactly. The page adds `String`, and says "Config is
   out of reach" and "Missing string". Type `string` under "and need", and it says "You've reached
   String". The same goes for `Number` beside `number`, and `Résumé` beside `Resume`. Both are in the
   list of options, but the one that the listing mentions first is chosen, whichever was typed.
2. **`/` does nothing after a click in the index.** In Imaging, click Color in the index, press `/`
   and type `font`. That should search for "font": README.md says that `/` goes to the search, and
   the field says "Search (press /)". The focus stays in the index, the field stays empty, and
   Color's entry stays open. The key works after a click on a link, a button or the map.
3. **A search can open at the bottom of its results.** Take a listing with 100 lines like
   `Image.op1() -> Image` and 60 like `Font.do1() -> Font`, in a window of 1,366 by 768. Open Image,
   scroll 3,000 pixels down its entry, and search for `font`. The results should open at their top,
   as an entry does. Only the last nine functions show. The heading, the type Font and the first 51
   functions are above, out of sight.

### For the owner to decide

1. **Four more kinds of line are accepted with no warning, and then give a misleading answer.**
   - `List<Item>.first() -> Item` isn't generic, so a `List<Image>` gives no Image.
   - `Image.load(cls, path: Path) -> Image` needs an Image and a `cls`. From a Path, the page says "No
     function makes one without having one already."
   - `now(void) -> Time` gives "Missing void", and `resize(Image, …) -> Thumb` gives "Missing …".
   - A full-width comma is a letter, so `缩放(图像，尺寸) -> 缩略图` needs one type called `图像，尺寸`.
2. **A reload can switch a tab to another library.** Open Bitmap in Imaging, choose Kitchen in a
   second tab, and reload the first. It shows Kitchen, though its address still says `?type=Bitmap`.
   Nothing is lost, but a bookmark of a type works only while its library is the last one chosen.
3. **Typing in a large listing lags.** A line of 30 characters took 3 s with 2,000 functions, and
   10 s with 10,000. With 24 generic functions and wrapped types as well, it took 5 s and 25 s.
4. **Some common signatures are skipped, and the reason doesn't say what would work.**
   `static async Font.load(Url) -> Promise<Font>` is skipped, though `async static` is accepted. So
   are `static List<T>.of(T) -> List<T>`, which has to be `static List.of<T>(T) -> List<T>`, and any
   line with Rust's `Result<(), Error>`.
5. **The built page doesn't open from a file.** It says "Put it on a web server." Any static host
   will do, but README.md doesn't mention it, and SPEC.md asks for no server.

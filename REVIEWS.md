# Reviews

## 2027-01-08, at 37a67cb

No wrong suggestion, lost work or panic was found. There are two small bugs, both in what the editor
says about a line that it skips.

### What was tried

All of it was in Chromium.

- About 5,800 random steps on 129 generated libraries with subtypes: following, avoiding, supplying,
  removing, naming, choosing arguments, editing, Undo and reloads. After each, the page was compared
  with a separate model of arguments, reach, missing inputs, the first thing used and names. They
  always agreed. Those libraries had no generic types.
- By hand: some 40 listings with generic types, wrappers, odd names and quotes, and lines pasted from
  real code. Also the ticket's cases 1, 2, 5 and 6, refused and clashing names, and Ctrl+Z in dialogs.
- Replacing a listing and getting it back, work saved without names, damaged work, and two tabs with
  full storage or a 5.5 MB listing. Neither tab erased the other's work.
- Listings of up to 40,000 functions, and scrolling through an entire list of 1,500.

### Bugs

1. **A question is skipped with a reason that's false.**

       connect(Url) -> Repository<User>
       try Url -> User

   The editor says "Line 2: No other line mentions User." Line 1 does, and README.md counts a type
   inside brackets as written. The right answer is that User is out of reach, or else a true reason
   for skipping the line. As it is, the reader is sent looking for a misspelling that isn't there.
2. **The advice for a method written with `::` is itself refused.** For
   `Image::resize(&self, Size) -> Image`, the editor says "Say whose method this is, as in
   Image.Image::resize(…)." Written that way, it's skipped again, and the advice becomes
   `Image.Image.Image::resize(…)`. It should be `Image.resize(…)`, which is accepted.

### For the owner to decide

These follow README.md, but could hurt a user. The likeliest come first.

1. **A wrapper that nothing makes hides the input that's really missing.**

       def resize(image: Image, size: Size) -> Thumbnail
       def render(doc: Doc, size: Optional[Size] = None) -> Page
       try Image -> Thumbnail

   The only answer is "Missing Optional[Size] for unwrap", and Supply leads to
   `unwrap(optional_size)`. Size is never named, though the second line has nothing to do with the
   question. Should a built-in step count as making a Size here?
2. **A parameter written `Optional[Image]` doesn't take an Image,** though `Image | None` does. Nor
   does it take the result of `-> Image | None`. With `load(Path) -> Image | None` and
   `show(image: Optional[Image]) -> Window`, a Window is out of reach from a Path.
3. **Three kinds of line are accepted with no warning, and give code that wouldn't work.**
   - `str.encode() -> bytes` is a module's function, so it's suggested with no string.
   - `async def fetch(url: Url) -> Response` is called with no `await`.
   - `Box.get() -> T` and `print(T) -> Page` share one plain type called T, so they're chained.
4. **Two things of one type become one.** With `transfer(from: Account, to: Account, Amount) ->
   Receipt`, the question `try Account, Account, Amount -> Receipt` gives
   `transfer(account, account, amount)`, with no warning.
5. **Avoiding a function doesn't bring back the built-in step that it displaced.** With
   `find(Id) -> User?` and `Optional<User>.or_guest() -> User`, avoid `or_guest`. User is then out of
   reach, and `unwrap` isn't offered.
6. **A listing can be lost.** One that's replaced is gone after a reload. Damage to one library's
   saved work starts all four afresh, and the old text is only offered as JSON.
7. **A root type's entry freezes the page in a large library.** Where every type extends Object, its
   entry took 3 s to open with 10,000 functions, and 21 s with 40,000. With 12,000 functions and
   generic wrappers it took 36 s. An ordinary entry took under a second in the first two.
8. **A few generic lines can freeze the editor.** Two that swap and rotate the nine variables of one
   type gave 362,880 types, and took 15 s. A builder with 12 variables took only 2 s.

// Every type in the library, with each subtype under its first parent.
import icons { Icon }
import extra/tree_view
import extra/viewers/trees
import ../browsing
import ../session
import ./type_link { Dot, standing_of }

pub view TypeIndex() {
  live outline = trees.from_records(
    session.library.types.keys().sorted_by(name => name.lower_ascii()),
    name => trees.Item { id: name, label: name, starts_open: true },
    name => first_parent(name),
  )
  live tree = tree_view.tree(
    @outline,
    selected: browsing.open_type,
    selects_branches: true,
    on.select: browsing.open(value),
  )

  <nav class="index" aria-label="Index">
    <input
      id="search"
      type="search"
      aria-label="Search"
      placeholder="Search (press /)"
      value={browsing.query}
      on.input={browsing.search(value)}
    />
    <button
      class="ghost possible"
      aria-pressed={browsing.open_type is none}
      on.click={browsing.open_possible_calls()}
    >
      <Icon name={icons.zap}/>"Possible now"
    </button>
    <tree_view.Rows tree={@tree} label="Types" class="tree">
      view row(it) {
        <tree_view.TreeRow tree={@tree} row={it}>
          <Dot standing={standing_of(it.id)}/>
          <span class="entry" title={it.label}>{it.label}</span>
        </tree_view.TreeRow>
      }
    </tree_view.Rows>
  </nav>
}

fn first_parent(name: Str) -> Text? { (try session.library.types.get(name)).parents.first() }

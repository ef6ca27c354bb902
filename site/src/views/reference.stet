// The middle of the page: one type's entry, what a search found, or the calls that are possible.
import ../actions
import ../browsing
import ../rules/lookup { Group }
import ../session
import ./function_list { FunctionList, GenericList }
import ./type_link { TypeLink, standing_of }

pub view Reference() {
  <article class="reference" aria-label="Reference" tabindex="-1">
    <div id="reference-top"></div>
    if not browsing.query.is_blank() {
      <SearchResults/>
    } else if browsing.open_type is some(name) {
      <TypeEntry name={name}/>
    } else {
      <PossibleCalls/>
    }
  </article>
}

view PossibleCalls() {
  live ids = lookup.ids_where(session.library, function => session.tray.lacks(function).is_empty())
  live free = @ids.filter(id => session.library.functions[id].needs.is_empty())
  live fed = @ids.filter(id => not session.library.functions[id].needs.is_empty())
  live total = session.library.functions.size.with_noun("function", "functions")

  <header>
    <hgroup>
      <h2>"Possible now"</h2>
      <p>"Your tray is enough to call {@ids.size} of {@total}. Follow one to add its result."</p>
    </hgroup>
  </header>
  <section>
    if not @fed.is_empty() { <FunctionList ids={@fed}/> }
    if not @free.is_empty() {
      <h4>"These need no input"</h4>
      <FunctionList ids={@free}/>
    }
  </section>
}

view TypeEntry(name: Str) {
  live standing = standing_of(name)
  live given = session.tray.given()

  <header>
    <hgroup>
      <h2 class="type-name">{name}</h2>
      <p>
        <strong class="standing {@standing.name}">"{@standing.words}."</strong>
        " {session.library.types.get(name)?.note else ""}"
      </p>
    </hgroup>
    <div class="row">
      <button
        class="small"
        disabled={@given.has(name)}
        on.click={actions.start_with(@given + [name])}
      >
        "I have this"
      </button>
      <button class="small" disabled={session.goal == name} on.click={actions.aim_at(name)}>
        "I need this"
      </button>
    </div>
  </header>
  <Relatives label="Stands in for" names={lookup.ancestors(session.library, name)}/>
  <Relatives label="Subtypes" names={session.library.hierarchy.family(name)[1..].sorted()}/>

  // Someone who has the type wants to know what to do with it. Anyone else wants to get one.
  if @standing == :held {
    <Users name={name}/>
    <Makers name={name}/>
  } else {
    <Makers name={name}/>
    <Users name={name}/>
  }
}

view Makers(name: Str) {
  live groups = lookup.maker_groups(session.library, name)

  <section class="makers">
    <h3>"Made by"</h3>
    if @groups.is_empty() { <p class="muted">"No function returns one."</p> }
    <Groups groups={@groups} name={name} relation="As the subtype"/>
  </section>
}

view Users(name: Str) {
  live groups = lookup.user_groups(session.library, name)

  <section class="users">
    <h3>"Accepted by"</h3>
    if @groups.is_empty() { <p class="muted">"No function accepts one."</p> }
    <Groups groups={@groups} name={name} relation="Inherited from"/>
  </section>
}

view Relatives(label: Str, names: [Text]) {
  if names.is_empty() { return }

  <p class="relatives">
    {label}
    for name in names { " " <TypeLink name={name}/> }
  </p>
}

view Groups(groups: [Group], name: Str, relation: Str) {
  for group in groups {
    if group.via != name { <h4>"{relation} " <TypeLink name={group.via}/></h4> }
    <FunctionList ids={group.ids}/>
  }
}

view SearchResults() {
  live types = lookup.search_types(session.library, browsing.query)
  live ids = lookup.search_functions(session.library, browsing.query)
  live generics = lookup.search_generics(session.library, browsing.query)
  live functions = (@ids.size + @generics.size).with_noun("function", "functions")

  <header>
    <hgroup>
      <h2>"Search results"</h2>
      <p>"{@types.size.with_noun("type", "types")} and {@functions}"</p>
    </hgroup>
  </header>
  <Relatives label="Types" names={@types}/>
  if not @ids.is_empty() { <section><FunctionList ids={@ids}/></section> }
  if not @generics.is_empty() { <section><GenericList generics={@generics}/></section> }
}

// A map of the tray, and of the calls that would take it to the goal.
import extra/zoomable { Zoom, Zoomable }
import ../browsing
import ../rules/chart { Spot, box_height, chart_of }
import ../rules/tray { Tray }
import ../session

// A smaller map is given room around it, so that it isn't blown up to fill the frame.
const least_height = 190
const caption_height = 18

table Role    | words: Str {
  held        | "In your tray"
  reachable   | "Suggested"
  unreachable | "Missing"
  supposed    | "Would follow"
}

pub view RouteMap() {
  var choice = 0
  live gaps = if session.answer is some(:blocked(found)) { found } else { [] }
  live chosen = if @choice < @gaps.size { @choice } else { 0 }
  live shown = match session.answer {
    some(:route(route)) => route
    some(:blocked(found)) => found[@chosen].route
    else => session.tray
  }

  live roles = List.filled_by(@shown.things.size, at => role_of(@shown, at))

  <figure class="map">
    if @shown.things.is_empty() {
      <p class="muted">"What you have, and the way to what you need, will be drawn here."</p>
    } else {
      <Drawing tray={@shown} roles={@roles}/>
    }
    <figcaption>
      for role in Role.all if @roles.has(role) { <span class="key {role.name}">{role.words}</span> }
      if @gaps.size > 1 {
        <button class="link other" on.click={@choice = (@chosen + 1) % @gaps.size}>
          "Show another way"
        </button>
      }
    </figcaption>
  </figure>
}

fn role_of(shown: Tray, at: Int) -> Role {
  if at < session.tray.things.size { return :held }
  if shown.things[at].call is none { return :unreachable }
  if session.answer is some(:route(_)) { :reachable } else { :supposed }
}

view Drawing(tray: Tray, roles: [Role]) {
  var zoom = Zoom()
  live chart = chart_of(tray)
  live width = @chart.width
  live height = max(@chart.height, least_height)
  live goal_at = if session.goal is some(goal) { tray.choose(goal, []) } else { none }

  // On a phone the whole map would be too small to read, so it opens zoomed in on its start.
  task fit {
    restart on @width

    scale = (0.7 * F64(@width) / F64(Window.size().0)).clamp(1.0, 4.0)
    @zoom = Zoom(scale: scale, x: 0.5 / scale)
  }

  <Zoomable label="Map of calls" fills={true} zoom={edit @zoom}>
    <svg
      viewBox="0 {(@chart.height - @height) / 2} {@width} {@height + caption_height}"
      width={@width}
      height={@height + caption_height}
      role="img"
      aria-label="Which thing each call is made from"
    >
      for at, line in @chart.lines key at {
        <path class="line {roles[line.to].name}" d={line.path}/>
      }
      for at, spot in @chart.spots key at {
        <Stop
          spot={spot}
          name={tray.things[at].type_name}
          role={roles[at]}
          is_goal={@goal_at == at}
        />
      }
    </svg>
  </Zoomable>
}

// The index opens the same entries, for keyboards and screen readers.
view Stop(spot: Spot, name: Str, role: Role, is_goal: Bool) {
  middle = spot.width / 2

  <g
    class="stop {role.name}"
    class.goal={is_goal}
    transform="translate({spot.x} {spot.y})"
    role="presentation"
    on.click={browsing.open(name)}
  >
    if is_goal {
      <rect class="halo" x="-5" y="-5" width={spot.width + 10} height={box_height + 10} rx="14"/>
    }
    <rect class="box" width={spot.width} height={box_height} rx="10"/>
    <text class="maker" x={middle} y="19">
      {spot.maker else if role == :held { "given" } else { "missing" }}
    </text>
    <text class="label" x={middle} y="37">{spot.label}</text>
  </g>
}

import ./script { Scope }

const flight = ScopeId(0)
const low = ScopeId(1)

type Rig { script: Script, tree: ScopeTree, winder: Winder }

fn Rig.new() -> Rig {
  var script = Script.new()
  _ = script.add_scope(Scope {
    name: "flight",
    entry: [:take_off, :start_camera],
    exit: [:stop_camera, :land],
    settings: [:height(40), :zoom(script.defaults.zoom)],
  })

  _ = script.add_scope(Scope { name: "low", settings: [:height(5)] })
  Rig { tree: ScopeTree.new(script.defaults), winder: Winder.new(script), script }
}

fn Rig.enter(edit self, scope: ScopeId) -> List<Event> {
  @winder.begin_entry(@tree.child(@winder.node, scope, @script.scopes[scope].settings))
  @events()
}

fn Rig.exit(edit self) -> List<Event> {
  @winder.begin_exit(@tree)
  @events()
}

fn Rig.events(edit self) -> List<Event> {
  var events = List<Event>()
  while @winder.next(@script, @tree) is some(event) { events.push(event) }
  events
}

test "both routines run with the scope's settings, and only changes are sent" {
  var rig = Rig.new()
  expect rig.enter(flight) == [
    :command(:set(:height(40))),
    :command(:act(:take_off)),
    :command(:act(:start_camera)),
    :entered(flight),
  ]

  expect rig.exit() == [
    :command(:act(:stop_camera)),
    :command(:act(:land)),
    :command(:set(:height(30))),
    :exited(flight),
  ]
}

test "a scope inside itself applies its settings, and runs no routine" {
  var rig = Rig.new()
  _ = rig.enter(flight)
  _ = rig.enter(low)
  expect rig.enter(flight) == [:command(:set(:height(40))), :nested(flight)]
  expect rig.exit() == [:command(:set(:height(5))), :unnested(flight)]
  expect rig.exit() == [:command(:set(:height(40))), :exited(low)]
  expect rig.exit().has(:command(:act(:land)))
}

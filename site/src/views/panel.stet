// The panel beside the alignment.
import widgets/tabs
import ./distances { Distances }
import ./finds { Finds }
import ./marking { Marking }

table Topic | label: Str {
  windows   | "Distinguishing windows"
  distances | "Distances"
}

pub view Panel() {
  var topic = Topic.windows

  <aside class="panel">
    <Marking/>
    <tabs.Tabs
      id="topics"
      aria-label="Results"
      items={Topic.all}
      selected={@topic}
      on.select={@topic = value}
    >
      view label(choice) { {choice.label} }
    </tabs.Tabs>
    <tabs.Panel id="topics">
      match @topic {
        :windows => <Finds/>
        :distances => <Distances/>
      }
    </tabs.Panel>
  </aside>
}

// The cards that charts are drawn on.
import icons { Drawing, Icon }

pub view CardGrid(children: view()) { <div class="cards">children()</div> }

pub view Card(children: view(), ...figure) {<figure class="card" ...>children()</figure>}

pub view CardTitle(title: Str, icon: Drawing? = none) {
  <h3>
    if icon is some(drawing) { <Icon name={drawing}/> }
    {title}
  </h3>
}

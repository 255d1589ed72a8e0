// A book's cover, drawn as cut paper.
import icons { Icon }
import ../rules/books { Book }
import ../rules/sample_books { SampleBook }

type Color = tomato | marigold | meadow | sky | rose | night | plum
type Scene = hills | waves | stars | road | cloth

table sample_art(book: SampleBook) -> (icons.Drawing, Color, Scene) {
  :apple     => (icons.apple, :meadow, :hills)
  :banana    => (icons.banana, :marigold, :cloth)
  :bath      => (icons.bath, :sky, :waves)
  :beetle    => (icons.bug, :meadow, :road)
  :bicycle   => (icons.bike, :rose, :hills)
  :bird      => (icons.bird, :sky, :hills)
  :boat      => (icons.sailboat, :night, :waves)
  :bus       => (icons.bus, :tomato, :road)
  :cake      => (icons.cake, :rose, :cloth)
  :carrot    => (icons.carrot, :tomato, :hills)
  :cat       => (icons.cat, :tomato, :cloth)
  :cloud     => (icons.cloud, :sky, :hills)
  :cookie    => (icons.cookie, :plum, :cloth)
  :dog       => (icons.dog, :marigold, :hills)
  :drum      => (icons.drum, :marigold, :stars)
  :egg       => (icons.egg, :marigold, :cloth)
  :fish      => (icons.fish, :night, :waves)
  :ghost     => (icons.ghost, :plum, :stars)
  :heart     => (icons.heart, :rose, :stars)
  :ice_cream => (icons.ice_cream_cone, :rose, :waves)
  :lamp      => (icons.lamp, :night, :cloth)
  :leaf      => (icons.leaf, :marigold, :hills)
  :moon      => (icons.moon, :night, :stars)
  :mouse     => (icons.rat, :sky, :cloth)
  :panda     => (icons.panda, :plum, :stars)
  :plane     => (icons.plane, :sky, :waves)
  :rabbit    => (icons.rabbit, :night, :stars)
  :rainbow   => (icons.rainbow, :rose, :hills)
  :rocket    => (icons.rocket, :plum, :stars)
  :snail     => (icons.snail, :meadow, :road)
  :snow      => (icons.snowflake, :sky, :stars)
  :soup      => (icons.soup, :tomato, :cloth)
  :squirrel  => (icons.squirrel, :tomato, :hills)
  :star      => (icons.star, :night, :stars)
  :sun       => (icons.sun, :marigold, :waves)
  :thunder   => (icons.cloud_lightning, :plum, :hills)
  :tractor   => (icons.tractor, :meadow, :hills)
  :train     => (icons.train_front, :night, :road)
  :truck     => (icons.truck, :marigold, :road)
  :turtle    => (icons.turtle, :meadow, :waves)
  :umbrella  => (icons.umbrella, :tomato, :waves)
  :van       => (icons.caravan, :sky, :road)
}

const cheerful_drawings: List<icons.Drawing> = [
  icons.sparkles, icons.flower, icons.music, icons.party_popper, icons.smile, icons.crown,
  icons.ferris_wheel, icons.gift, icons.shapes,
]

// Her own books take their looks from their ids, so a correction doesn't change them.
fn art(book: Book) -> (icons.Drawing, Color, Scene) {
  if book.sample is some(sample) { return sample_art(sample) }
  id = Int(book.id)
  (
    cheerful_drawings[id.floor_mod(cheerful_drawings.size)],
    Color.all[id.floor_mod(Color.all.size)],
    Scene.all[id.floor_mod(Scene.all.size)],
  )
}

// The class gives an element the book's colors, as the variables in style.css.
pub fn color_class(book: Book) -> HtmlName { "ink-{art(book).1.name}" }

pub view Cover(book: Book) {
  (drawing, _, scene) = art(book)
  length = book.title.char_count()

  <span class="cover {color_class(book)}">
    <svg class="scene" viewBox="0 0 100 100" aria-hidden="true"><Scenery scene={scene}/></svg>
    <span class="title" class.long={length > 24} class.very-long={length > 54}>
      <span>{book.title}</span>
    </span>
    <span class="picture"><Icon name={drawing}/></span>
    <span class="author">{book.author}</span>
  </span>
}

view Scenery(scene: Scene) {
  match scene {
    :hills => {
      <path d="M0 72q28-24 58 0t42-8v36H0z"/>
      <path d="M0 88q40-22 100-6v18H0z"/>
    }
    :waves => {
      <path d="M0 66q10 8 20 0t20 0t20 0t20 0t20 0v34H0z"/>
      <path d="M0 82q10-8 20 0t20 0t20 0t20 0t20 0v18H0z"/>
    }
    :road => {
      <path d="M0 78V60h12v-9h11v14h54V54h12v9h11v15z"/>
      <path d="M0 78h100v22H0z"/>
      <path class="light" d="M8 83h12v2H8zm24 0h12v2H32zm24 0h12v2H56zm24 0h12v2H80z"/>
    }
    :cloth => {
      <path d="M0 70h100v10H0zm0 20h100v10H0z"/>
      <path d="M5 70h10v30H5zm20 0h10v30H25zm20 0h10v30H45zm20 0h10v30H65zm20 0h10v30H85z"/>
    }
    :stars => {
      <path d="M0 86q50-16 100 0v14H0z"/>
      for i, (x, y) in [(15, 42), (21, 66), (86, 38), (80, 55), (90, 70)] key i {
        <path class="light" d="M{x} {y}q0 4 4 4q-4 0-4 4q0-4-4-4q4 0 4-4z"/>
      }
    }
  }
}

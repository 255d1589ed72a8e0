// The sample's books. Every book and author here is made up.
import json { Json }
import ./books { Book, BookId, Chances, Minutes, PictureSize, Theme }

// These are saved by the names of their cases, so a case can't be renamed.
pub table SampleBook | title: Str | author: Str | themes: List<Theme> | minutes: Minutes
    | pictures: PictureSize | chances: Chances {
  apple     | "One Red Apple, Two"      | "Hana Ito"    | [:food]                      | 2 | :big    | 5
  banana    | "Banana Phone for Nana"   | "Dev Anand"   | [:food, :feelings]           | 3 | :medium | 8
  bath      | "Bath Before Bed"         | "Molly Quill" | [:bedtime]                   | 3 | :medium | 6
  beetle    | "Beetle Takes the Bus"    | "Omar Reyes"  | [:animals, :vehicles]        | 5 | :small  | 2
  bicycle   | "Wobble, Wobble, Whee!"   | "Jun Park"    | [:vehicles, :feelings]       | 4 | :medium | 7
  bird      | "Little Bird, Big Wind"   | "Ada Finch"   | [:animals, :weather]         | 4 | :big    | 6
  boat      | "The Sleepy Little Boat"  | "Ines Costa"  | [:vehicles, :bedtime]        | 5 | :big    | 3
  bus       | "Room on the Red Bus?"    | "Sam Tully"   | [:vehicles]                  | 4 | :big    | 10
  cake      | "Who Sat on the Cake?"    | "Bea Lindo"   | [:food, :animals]            | 4 | :big    | 7
  carrot    | "The Stubborn Carrot"     | "Olga Marsh"  | [:food]                      | 6 | :medium | 9
  cat       | "Cat Says No"             | "Tom Okada"   | [:animals, :feelings]        | 3 | :big    | 12
  cloud     | "A Cloud Called Gus"      | "Pia Novak"   | [:weather, :feelings]        | 6 | :medium | 1
  cookie    | "The Last Cookie"         | "Eli Baum"    | [:food, :feelings]           | 5 | :medium | 2
  dog       | "Muddy, Muddy Dog"        | "Kit Harlow"  | [:animals, :weather]         | 4 | :big    | 9
  drum      | "My Loud, Loud Day"       | "Femi Cole"   | [:feelings]                  | 3 | :big    | 14
  egg       | "Tap, Tap, Who's In?"     | "Rosa Vega"   | [:animals]                   | 2 | :big    | 8
  fish      | "Do Fish Wear Pajamas?"   | "Noor Aziz"   | [:animals, :bedtime]         | 4 | :medium | 6
  ghost     | "Not Scared at All"       | "Wyn Evans"   | [:bedtime, :feelings]        | 5 | :medium | 5
  heart     | "A Pocketful of Hugs"     | "Lila Moss"   | [:feelings]                  | 3 | :small  | 4
  ice_cream | "Drip Goes the Ice Cream" | "Gio Bruno"   | [:food, :weather]            | 3 | :big    | 7
  lamp      | "Leave the Lamp On"       | "Ruth Adler"  | [:bedtime, :feelings]        | 7 | :small  | 0
  leaf      | "One Leaf Left"           | "Yuki Mori"   | [:weather]                   | 4 | :small  | 0
  moon      | "Moon Can't Sleep"        | "Cora Bell"   | [:bedtime]                   | 5 | :big    | 5
  mouse     | "Crumbs for Mouse"        | "Abe Winter"  | [:animals, :food]            | 3 | :small  | 3
  panda     | "Panda's Big Yawn"        | "Mei Zhou"    | [:animals, :bedtime]         | 3 | :big    | 8
  plane     | "Up Goes Grandpa"         | "Luis Prado"  | [:vehicles]                  | 6 | :medium | 3
  rabbit    | "Hop, Hop, Flop"          | "June Abbot"  | [:animals, :bedtime]         | 2 | :big    | 11
  rainbow   | "After the Rain"          | "Tess Obi"    | [:weather, :feelings]        | 4 | :big    | 7
  rocket    | "Rocket to Bed"           | "Max Ferro"   | [:vehicles, :bedtime]        | 4 | :big    | 4
  snail     | "Snail Is Nearly There"   | "Ivy Dunn"    | [:animals]                   | 5 | :medium | 7
  snow      | "Hush, Here Comes Snow"   | "Nils Berg"   | [:weather, :bedtime]         | 5 | :big    | 2
  soup      | "Stir the Soup"           | "Amma Osei"   | [:food]                      | 4 | :big    | 10
  squirrel  | "Mine, Said Squirrel"     | "Ben Oakes"   | [:animals, :feelings, :food] | 5 | :medium | 8
  star      | "Ten Tired Stars"         | "Sana Malik"  | [:bedtime]                   | 3 | :medium | 10
  sun       | "Wake Up, Sun!"           | "Rafa Sol"    | [:weather]                   | 2 | :big    | 6
  thunder   | "Rumble Grumble Boom"     | "Zed Walker"  | [:weather, :feelings]        | 4 | :medium | 9
  tractor   | "Tractor's Stuck!"        | "Peg Hollis"  | [:vehicles, :weather]        | 5 | :big    | 8
  train     | "Clickety Night Train"    | "Arlo King"   | [:vehicles, :bedtime]        | 6 | :medium | 12
  truck     | "The Pancake Truck"       | "Dot Mabry"   | [:vehicles, :food]           | 4 | :big    | 5
  turtle    | "Come Out, Turtle"        | "Lena Shaw"   | [:animals, :feelings]        | 7 | :medium | 0
  umbrella  | "Under My Umbrella"       | "Asha Rao"    | [:weather]                   | 3 | :medium | 5
  van       | "Moving Day for Mo"       | "Cal Young"   | [:vehicles, :feelings]       | 8 | :small  | 1
}

pub SampleBook is Json

table cue(book: SampleBook) -> Str {
  :apple     => "Count the apples on your fingers."
  :banana    => "Hold up a banana phone: “Ring, ring! Hello, Nana?”"
  :bath      => "Scrub your toes, your knees and your nose."
  :beetle    => "Find Beetle among the passengers."
  :bicycle   => "Wobble from side to side, then shout “Whee!”"
  :bird      => "Blow like the wind and flap like the bird."
  :boat      => "Rock gently with the waves."
  :bus       => "Call out “Beep, beep! Squeeze in!”"
  :cake      => "Guess each animal from its tail."
  :carrot    => "Take hold together and pull, pull, pull."
  :cat       => "Shake your head and say “No!” with Cat."
  :cloud     => "Wave to Gus on the last page."
  :cookie    => "Ask who should have the last cookie."
  :dog       => "Shake the mud off, from nose to tail."
  :drum      => "Drum on your knees, loudly and then softly."
  :egg       => "Tap the floor twice and guess who's hatching."
  :fish      => "Answer each silly question with “Nooo!”"
  :ghost     => "Hide your eyes, then peek."
  :heart     => "Give yourself a squeeze."
  :ice_cream => "Catch each drip with a big slurp."
  :lamp      => "A quiet one. Dim the lights and just listen."
  :leaf      => "A quiet one. Let the pictures do the talking."
  :moon      => "Whisper “Shh, Moon, shh.”"
  :mouse     => "Nibble a tiny crumb."
  :panda     => "Pass the yawn around the rug."
  :plane     => "Spread your arms for takeoff."
  :rabbit    => "Hop twice, then flop down."
  :rainbow   => "Call out each color as it appears."
  :rocket    => "Crouch, count down from five and blast off."
  :snail     => "Ask “Is he there yet?” very slowly."
  :snow      => "Flutter your fingers down like snow."
  :soup      => "Stir a big pot and sing “Round and round.”"
  :squirrel  => "Hug your acorn and say “Mine!”"
  :star      => "Fold down a finger for each sleepy star."
  :sun       => "Stretch up high and call “Wake up!”"
  :thunder   => "Stamp for the rumble and clap for the boom."
  :tractor   => "Rev the engine: “Brrm, brrm, squelch.”"
  :train     => "Chant “Clickety-clack,” slower each time."
  :truck     => "Flip a pancake and catch it."
  :turtle    => "A quiet one. Keep very still, so Turtle feels brave."
  :umbrella  => "Patter the rain on your head."
  :van       => "Wave goodbye to the old house."
}

// The book's id until the library starts over. A library that was saved before books had ids may
// have given out any positive number, so these are negative.
pub fn SampleBook.first_id(self) -> BookId { BookId(-1 - Int(self)) }

pub fn SampleBook.book(self) -> Book {
  Book {
    id: @first_id(),
    title: @title,
    author: @author,
    themes: @themes,
    minutes: @minutes,
    pictures: @pictures,
    chances: @chances,
    cue: cue(self),
    sample: self,
  }
}

// The table's rows as books, in its order.
pub const sample_books = SampleBook.all.map(sample => sample.book())

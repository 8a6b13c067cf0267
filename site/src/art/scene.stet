// Draws one frame: the ground, then whatever stands on it, then the light that falls on both.
import browser
import graphics { Frame }
import shading { Camera2d, black, transparent }
import ../realm/kingdom { Kingdom }
import ../realm/market { News }
import ../realm/places
import ../realm/roads { Roads }
import ./buildings
import ./festivities
import ./figure { Figure }
import ./glitter
import ./lair
import ./lamps
import ./land
import ./marks { Dot }
import ./paving
import ./sky { Sky }
import ./stalls
import ./tosses { Tosses }
import ./travelers
import ./wilds

// The scenery is slow to lay out, so it's kept until the roads change.
pub type Scene { roads: Roads? = none, scenery: List<Figure> = [], tosses: Tosses = Tosses() }

pub fn Scene.new() -> Scene { Scene {} }

// Catches up with what has happened in the kingdom over these seconds.
pub fn Scene.follow(edit self, kingdom: Kingdom, happened: [News], seconds: F32) {
  for news in happened { @tosses.note(news, kingdom.market) }
  @tosses.age(seconds)
}

fn Scene.figures(edit self, kingdom: Kingdom, sky: Sky) -> List<Figure> {
  if @roads != kingdom.roads {
    (@roads, @scenery) = (kingdom.roads, wilds.scenery(kingdom.roads))
  }

  var figures = @scenery + wilds.boats(sky) + stalls.figures(kingdom.market)
  for town in places.towns {
    figures += buildings.of_town(town, kingdom.chronicle.tally(town).sold, kingdom.roads)
    if kingdom.court.verdicts.has_charter(town) { figures.push(festivities.banner(town)) }
  }

  if festivities.maypole(kingdom.market.fair) is some(maypole) { figures.push(maypole) }
  figures += lair.figures(kingdom.dragon, sky)
  figures += kingdom.folk.filter_map(person => travelers.of_person(person, sky))
  for cart in kingdom.carts() {
    figures += travelers.of_cart(cart, kingdom.market.ledger.purses[cart.purse], sky)
  }

  figures.sort_by(standing => standing.at.y)
  figures
}

pub fn Scene.draw(
  edit self,
  canvas: HTMLCanvasElement,
  camera: Camera2d,
  kingdom: Kingdom,
  dots: [Dot],
) {
  var frame = Frame.new(canvas)
  sky = Sky(kingdom.time, camera.size.y / F32(frame.height))
  figures = @figures(kingdom, sky)
  light = frame.render_to_texture(320, 200, transparent, (edit pass) => {
    pass.camera = camera
    pass.fill(pixel => sky.light_at(pixel.position_2d()))
    lamps.draw(edit pass, kingdom, sky)
  })

  colors = frame.render_to_texture(frame.width, frame.height, transparent, (edit pass) => {
    pass.camera = camera
    pass.fill(pixel => land.color_at(pixel.position_2d(), sky))
    paving.draw(edit pass, kingdom.roads, sky)
    glitter.draw(edit pass, glitter.on_roads(kingdom.roads, kingdom.drift, sky), light)
    figure.draw(edit pass, figures, sky)
    glitter.draw(edit pass, festivities.fireworks(kingdom.market.fair, sky), light)
  })

  frame.render_to_screen(black, (edit pass) => {
    pass.camera = camera
    pass.fill(pixel => pixel.sample(colors, pixel.uv).rgb() * pixel.sample(light, pixel.uv).rgb())
    marks.draw(edit pass, dots, sky)
    @tosses.draw(edit pass, sky)
  })
}

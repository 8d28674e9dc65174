import ./dust { Clump, Grains }
import ./tracks { Place, Track }

pub fn at(track: Track, stop: Int) -> Place { Place { track, stop } }

pub fn clump_at(track: Track, stop: Int, grains: Grains) -> Clump {
  Clump { place: at(track, stop), grains }
}

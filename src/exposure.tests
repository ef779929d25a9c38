import ./materials { RealFilm }
import ./model

test "the most that any film of real materials reflects is brightened to white" (real: RealFilm) {
  film = real.film()

  // It reflects nothing, and stays black.
  if film.media.above == film.index == film.media.below { return }

  expect (model.most_reflected(film) * automatic_exposure(film)).is_near(1, 1e-5)
}

import icons { Icon }

pub view Rating(stars: Int) {
  <span class="rating" role="img" aria-label="{stars} of 3 stars">
    for star in 1..=3 {
      <span class.earned={star <= stars}><Icon name={icons.star}/></span>
    }
  </span>
}

# The true life expectancy in each region of the sample, from the death rates in src/sample.stet.
function abs(x) { return x < 0 ? -x : x }
function true_expectancy(risk,   age, rate, alive, left, years) {
  alive = 1
  for (age = 0; age < 130; age++) {
    rate = risk * (age == 0 ? 0.002 : 0.0001 + 0.0000035 * exp(0.118 * age))
    left = alive * exp(-rate)
    years += (alive - left) / rate
    alive = left
  }
  return years
}
BEGIN {
  risk["Bruksbygden"] = 1.3; risk["Lillön"] = 1; risk["Lärdomsby"] = 1.1
  risk["Solkusten"] = 0.8; risk["Storstaden"] = 1
}

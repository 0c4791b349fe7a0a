// Mail that tells a shop what the exchange's staff have done to its people.

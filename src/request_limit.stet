// A shop may make only so many requests of another in 24 hours.

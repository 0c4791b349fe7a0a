.need hgroup { min-width: 0; overflow-wrap: anywhere }

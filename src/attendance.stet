// Whether a shop has a storekeeper who can sign in.

// Lets an open screen tell whether it's still in touch with the server.

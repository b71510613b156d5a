# Gossip Down Both Banks

Type a rumor, and get a WAV of wordless neighbors racing it down both sides of a Venetian canal.

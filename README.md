# Slingshot Birthday Mail

A terminal game: fling a birthday card to Neptune along a chain of spinning space tethers.

    stet build
    tmp/main

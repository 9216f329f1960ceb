# Overruled Again

A puzzle about a century of rulings on whether a goose may own a hat. It's a web page, written in Stet.

    stet run --watch    # serves it at http://127.0.0.1:8080
    stet test           # checks the code and runs its tests

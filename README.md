# chatter
Charts the speeds and depths at which a milling cutter cuts without chatter.

    stet build -o tmp/chatter
    tmp/chatter examples/aluminum.json

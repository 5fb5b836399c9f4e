# Tower Generator Keeper
Keeps a remote cell tower powered from an unreliable grid, batteries and diesel.

    stet build -o tmp/keeper
    tmp/keeper --site demo check

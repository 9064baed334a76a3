.new-dates { max-height: 14rem; margin: 0; padding: 0; overflow-y: auto; list-style: none; font-variant-numeric: tabular-nums; }

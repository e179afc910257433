select { width: 6rem; min-height: 1.6rem; height: 1.6rem; padding-block: 0; border-color: transparent; background-color: var(--secondary); color: var(--muted-foreground); font-size: .8rem }
select.picked { width: 6.5rem; background-color: var(--selected); color: var(--primary-text) }

label :global(input) { width: 100% }
label input[type=number] { width: 6rem }

.cards { --card-width: 16rem }
.alert { max-width: none }
.own-order { --scoop-size: 1.75rem }
.expected { white-space: nowrap }

@media (width < 56rem) {
  aside { order: -1 }
}

@media (width >= 56rem) {
  aside { position: sticky; top: 5rem }
}

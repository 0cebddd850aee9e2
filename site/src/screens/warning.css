li { overflow-wrap: anywhere }
.alert { margin-bottom: 1rem }

@media print {
  .alert { display: none }
}
